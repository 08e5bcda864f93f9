# Reviews

## 2027-01-08, at 4d801c5
**No bug found.** All of this was tried from a separate program that added the package:
- 4,000 random histories, crowded with ties, against a model in Python: anomalies under every policy, totals, periods, head counts, clocks and due moments, around the clock changes of 15 zones. All agree when both use the same zone data.
- Optionals, Bools, lists, tuples, records and empty texts as subjects and states, and a release of a program with its own types.
- The first and last Moments, the longest limit, an empty history, a calendar in each of the 598 zones, and odd POSIX zones.
- A million changes in six shapes, such as all at one moment, or each in a different state. Twelve monthly reports with a calendar took under 2 s in each.

### For the owner to decide
These follow README.md or NOTES.md, but could hurt a user. The first three list an anomaly, and give no other warning.
1. **`:skip` never recovers from a lost change.** With open at 09:00, held→done at 12:00 and done→lost at 13:00, the ticket is still open at 18:00, so a clock on open keeps running.
2. **`:in_state_order` with `:skip` can strand a subject even when the log is complete and in order.** Take the order open, held, done, and open at 09:00, open→held and held→open at 11:00, and open→done at 12:00. The ticket ends in held, and the 12:00 change is skipped too. README.md recommends that order, and names only the wrong state at 11:00 as its price. Should `previous` order simultaneous changes?
3. **In list order, a late retry undoes a change.** With open→held, held→done and a retry of open→held, all at 11:00, the ticket ends in held.
4. **A stay that begins at the closing time is in no period.** With open at 09:00, held at 11:00, open at 14:00 and closing at 14:00, `totals()` has a return to open, and the period from 00:00 to 14:00 has none. So a caller who closes at the log's last change, and asks for the month so far, misses that stay. The ticket asks for this, but only NOTES.md says so.
5. **A period's finished tallies hold parts of stays.** A stay from 11:00 to 14:00 is in progress for 1 h in the period from 12:00 to 13:00, and finished with 1 h in the period from 13:00 to 18:00. So a month's `mean()` of finished stays isn't how long they took. Whether the first should count as finished is still the open question in NOTES.md.
6. **Periods don't add up if one runs backward.** In the ticket's example, 14:00 to 11:00 and 11:00 to 16:00 give waiting 3 h, and 14:00 to 16:00 gives it none. The ticket's rule for a backward period forces that. README.md has the exception, and NOTES.md's rule 14 doesn't.

## 2027-01-08, at 651b5f9
**No bug found.** This looked where the review above didn't, from programs that added the package:
- Working time and due moments in 32,809 cases, against the C library reading the same zone data. They cover the recorded clock changes of all 598 zones, and the yearly ones of six years from 2027 to 9999.
- README.md's rules that are only tested: retries, shuffling, later changes and the order of a change's two listings. They held under eight policies for each of the 1.7 million logs of up to four changes, with three moments and three states.
- A million changes with keys that could defeat a hash, or in orders that could slow a sort. Twelve monthly reports took under 3 s in each of 16 shapes. A development build showed no slow shape either, with 200,000 changes.
- Decimals, Dates, Durations, trees, ranged types and others as subjects and states, `hours()` and `mean()` past 64 bits, the wording of every failure, and twelve tasks that share a history and a calendar.
- Calendars with a million special dates (1 s), and with 1,440 spans on each of 365 dates (3 s).

The package's 101 tests also pass as JavaScript and as Wasm.

### For the owner to decide
These follow README.md or NOTES.md, but could hurt a user. The numbers go on from the list above. Items 7, 8 and 9 give no warning at all.

7. **A log that has lost a subject's start looks complete.** Take open at 09:00, open→held at 12:00, held→open at 14:00 and open→done at 16:00. A 4 h clock on open is reached at 15:00. Without the first change, the clock is paused with 2 h left, and the return to open is a first visit. No anomaly is listed, though the first change that's left says that it came from open. An export that begins on a date does this. Should a first change that has a `previous` be listed?
8. **A holiday doesn't cancel a night shift.** With shifts from 22:00 to 06:00, Monday night to Friday night, and Friday 25 December 2026 as a holiday, Thursday's shift counts 2 h and Friday's counts 6 h. To cancel one whole shift, a caller needs two special dates. README.md says that a night shift is two spans, but not this.
9. **A missing date that arrives as zero is believed.** With open on 1 January 1970 and done on 4 January 2027, open has 499,739 h, which would swamp a desk's `mean()`. A change that's too late is listed, but nothing is too early.
10. **Under `:in_state_order`, a state that you forgot to name loses every tie.** With the order open, held, done, and open and open→spam both at 09:00, the ticket is open until the closing time, and a 4 h clock on open is reached at 13:00. The spam change is listed as superseded. This would begin when a workflow gains a state.
11. **A calendar takes about half a megabyte,** if its zone has summer time. 2,000 calendars for London, as with one for each customer, took 14 s and nearly 1 GB. README.md gives the time for one, but not the memory.
