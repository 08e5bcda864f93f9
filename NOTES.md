# Notes

## Open questions about the spec
- **What makes a change contradictory?** Taken to mean that it names the state it came from, and the subject wasn't in that state. There's no table of allowed moves.
- **Does a state that's entered and left at one moment count as a visit?** Taken as no. It makes no stay, a later visit isn't a return, and its change is listed.
- **Has a clock reached its limit if it stops exactly on it?** Taken as yes. A caller who wants "went over" compares the reading's `elapsed` with the limit.
- **Does a final state, such as "delivered", end the trail?** Taken as no, since the stays have to add up to the closing time. That stay is in progress like any other last stay.
- **Is a change that's delivered again a duplicate, if another came between at that moment?** Taken as no, since the subject may really have gone back. So open→held, held→done and a retry of open→held, all at one moment, end in held under list order and `:apply`. Dropping every identical copy would end in done.
- **Should `previous` help to order simultaneous changes?** Taken as no, so only the policy does. If held→done is listed before open→held at one moment, list order ends in held, and lists a contradiction. Following the chain would end in done.
- **Should `:skip` recover after a missing change?** Taken as no. If open→held is lost, the subject stays open, and each later change is skipped and listed, until one comes from open or has no `previous`. It could instead believe a change that follows on from a skipped one.

## Rules that must always hold
1. A subject's stays add up exactly to the time from its first change to the closing time.
2. At any moment, each started subject is in exactly one state, and a head count counts it once, there.
3. A stay still in progress is never reported as finished.
4. No change vanishes: it starts a stay, or it's listed with the reason. No stay is made up.
5. Totals count each stay once, as a first visit or as a return, and lose no time however large they get.
6. A clock counts only time in its chosen states, and reaches its limit neither early nor late.
7. A change takes effect unless it's after the closing time, a duplicate, superseded, or a contradiction that the policy skips.
8. Each listed reason is true, in the words of README.md's table.

## Other rules
- A subject's first change is never a contradiction, whatever its `previous` says.
- A subject whose changes are all after the closing time has no timeline and no clock reading.
- Leaving a state and coming back at the same moment doesn't break the stay.
- Of a subject's changes at one moment, only the last that's applied can be `:already_in_state`. An earlier one is superseded, even if it only repeated the subject's state, and a second copy is a duplicate.
- A clock is never reset, and keeps counting after its limit. A limit of zero is reached when the clock first runs, and a limit can't be negative.
- Subjects come in the order in which the list first names them. States come in the order in which those subjects' stays first have them.
- Anomalies are in the order of the list of changes, and head counts in the order of the moments asked for.
