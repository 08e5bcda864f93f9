# Notes

## Open questions about the spec
None.

## Rules that must always hold
1. A subject's stays add up exactly to the time from its first change to the closing time.
2. At any moment, each started subject is in exactly one state, and a head count counts it once, there.
3. A stay still in progress is never reported as finished. In a period's totals, that includes one that was still in progress at the period's end, even if it has finished since.
4. No change vanishes: it starts a stay, or it's listed with the reason. No stay is made up.
5. Totals count each stay once, as a first visit or as a return, and lose no time however large they get.
6. A clock counts only time in its chosen states, and reaches its limit neither early nor late.
7. A change takes effect unless it's after the closing time, a duplicate, superseded, or a contradiction that the policy skips.
8. Each listed reason is true, in the words of README.md's table.
9. A moment is working time exactly when the zone's clock then shows a time inside a span of that local date, in the years 0 to 9999.
10. A subject's stays' working times add up exactly to the working time from its first change to the closing time, and none is longer than its stay.
11. A clock with a calendar counts only working time in its states, and reaches its limit neither early nor late.
12. A due moment comes true: close the history then, with no further change, and the clock is reached at exactly that moment.
13. A period's totals count a stay once if the subject was in it at some moment of the period, with only its time inside the period. Whether it's a return goes by the whole history.
14. Where one period ends as another begins, each state's times in the two add up exactly to its time in the period that spans both.
15. A subject's times in a period add up exactly to the part of the period from its first change on or, with a calendar, to that part's working time.
16. A started subject has exactly one change listed as `:start_missing` if its first change names an earlier state, and otherwise none.
17. A change that names the state it came from is listed, unless the history bears that out.

## Other rules
- A change is contradictory only if it names the state it came from, and the subject wasn't in that state. There's no table of allowed moves.
- A state that's entered and left at one moment isn't a visit. It makes no stay, a later visit isn't a return, and its change is listed.
- A clock that stops exactly on its limit has reached it. A caller who wants "went over" compares the reading's `elapsed` with the limit.
- A final state, such as "delivered", doesn't end the trail. That stay is in progress like any other last stay.
- A retry isn't a duplicate if another change came between at that moment. So open→held, held→done and a retry of open→held, all at one moment, end in held under list order and `:apply`.
- Only the policy orders simultaneous changes, and `previous` doesn't. If held→done is listed before open→held at one moment, list order ends in held, and lists a contradiction.
- `:skip` doesn't recover after a lost change. If open→held is lost, the subject stays open, and each later change is skipped and listed, until one comes from open or has no `previous`.
- A subject whose changes are all after the closing time has no timeline and no clock reading.
- Leaving a state and coming back at the same moment doesn't break the stay.
- Of a subject's changes at one moment, only the last that's applied can be `:already_in_state`. An earlier one is superseded, even if it only repeated the subject's state, and a second copy is a duplicate.
- A clock is never reset, and keeps counting after its limit. A limit of zero is reached when the clock first runs or, with a calendar, at the first working moment in one of its states. A limit can't be negative.
- A clock with no calendar gives no due moment.
- Subjects come in the order in which the list first names them. States come in the order in which those subjects' stays first have them.
- Anomalies are in the order of the list of changes, and head counts in the order of the moments asked for.
- A calendar with several faults is refused for just one of them. A date that's given twice is refused even if its spans are the same.
- A stay that begins exactly at the closing time is in no period, since a period leaves out its end and can't end later. Only the whole history's totals count it.
- If a period's start and end are both after the closing time, `AfterClosing` holds the start.
