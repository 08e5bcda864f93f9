# Reviews

## 2027-01-08, at 4d801c5
**No bug found.** All of this was tried from a separate program that added the package:
- 4,000 random histories, crowded with ties, against a model in Python: anomalies under every policy, totals, periods, head counts, clocks and due moments, around the clock changes of 15 zones. All agree when both use the same zone data.
- Optionals, Bools, lists, tuples, records and empty texts as subjects and states, and a release of a program with its own types.
- The first and last Moments, the longest limit, an empty history, a calendar in each of the 598 zones, and odd POSIX zones.
- A million changes in six shapes, such as all at one moment, or each in a different state. Twelve monthly reports with a calendar took under 2 s in each.

### For the owner to decide
These follow README.md or NOTES.md, but could hurt a user. The first three list an anomaly, and give no other warning.
1. **`:skip` never recovers from a lost change.** With open at 09:00, held→done at 12:00 and done→lost at 13:00, the ticket is still open at 18:00, so a clock on open keeps running.
2. **`:in_state_order` with `:skip` can strand a subject even when the log is complete and in order.** Take the order open, held, done, and open at 09:00, open→held and held→open at 11:00, and open→done at 12:00. The ticket ends in held, and the 12:00 change is skipped too. README.md recommends that order, and names only the wrong state at 11:00 as its price. Should `previous` order simultaneous changes?
3. **In list order, a late retry undoes a change.** With open→held, held→done and a retry of open→held, all at 11:00, the ticket ends in held.
4. **A stay that begins at the closing time is in no period.** With open at 09:00, held at 11:00, open at 14:00 and closing at 14:00, `totals()` has a return to open, and the period from 00:00 to 14:00 has none. So a caller who closes at the log's last change, and asks for the month so far, misses that stay. The ticket asks for this, but only NOTES.md says so.
5. **A period's finished tallies hold parts of stays.** A stay from 11:00 to 14:00 is in progress for 1 h in the period from 12:00 to 13:00, and finished with 1 h in the period from 13:00 to 18:00. So a month's `mean()` of finished stays isn't how long they took. Whether the first should count as finished is still the open question in NOTES.md.
6. **Periods don't add up if one runs backward.** In the ticket's example, 14:00 to 11:00 and 11:00 to 16:00 give waiting 3 h, and 14:00 to 16:00 gives it none. The ticket's rule for a backward period forces that. README.md has the exception, and NOTES.md's rule 14 doesn't.
