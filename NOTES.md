# Notes

## Open questions about the spec
None.

## Rules that must always hold
1. A subject's stays add up exactly to the time from its first change to the closing time. In a period, its times add up exactly to the part of the period from its first change on. With a calendar, the same goes for working time, and no stay's working time is longer than the stay.
2. At any moment, each started subject is in exactly one state, and a head count counts it once, there.
3. A stay still in progress is never reported as finished. In a period's totals, that includes one that was still in progress at the period's end, even if it has finished since.
4. A change takes effect unless it's after the closing time, a duplicate, superseded, or a contradiction that the policy skips. No change vanishes: it starts a stay, or it's listed with a reason that's true, in the words of README.md's table. No stay is made up.
5. A change that names the state it came from is listed, unless the history bears that out. A started subject has exactly one change listed as `:start_missing` if its first change names an earlier state, and otherwise none.
6. Totals count each stay once, as a first visit or as a return by the whole history, and lose no time however large they get. A period's totals count a stay if the subject was in it at some moment of the period, with only its time inside the period.
7. Where one period ends as another begins, and neither runs backward, each state's times in the two add up exactly to its time in the period that spans both.
8. A moment is working time exactly when the zone's clock then shows a time inside a span of that local date, in the years 0 to 9999.
9. A clock counts only time in its chosen states, or with a calendar only working time in them, and reaches its limit neither early nor late.
10. A due moment comes true: close the history then, with no further change, and the clock is reached at exactly that moment.

## Other rules
- There's no table of allowed moves, so a change with no `previous` is never a contradiction.
- A state that's entered and left at one moment isn't a visit, so a later visit isn't a return.
- Leaving a state and coming back at the same moment doesn't break the stay.
- Of a subject's changes at one moment, only the last that's applied can be `:already_in_state`. An earlier one is superseded, even if it only repeated the subject's state, and a second copy is a duplicate.
- No change is too early. A missing date that arrives as zero starts a stay in 1970, and isn't listed.
- A clock that stops exactly on its limit has reached it. A caller who wants "went over" compares the reading's `elapsed` with the limit.
- A clock with no calendar gives no due moment.
- If a period's start and end are both after the closing time, `AfterClosing` holds the start.
- A calendar with several faults is refused for just one of them. A date that's given twice is refused even if its spans are the same.
