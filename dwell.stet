// Turns lists of status changes into stays, revisits and head counts at any moment, with clocks
// that run only in chosen states. With a calendar, totals and clocks count only working hours.

pub module

import time { Date }
import zone { OffsetSeconds, Zone }

part src/changes, src/clocks, src/head_counts, src/history, src/timeline, src/totals, src/trail
part src/calendar, src/hours, src/measure, src/scope, src/weekly

// These have no code that runs.
part src/order
part src/period_promises
part src/promises
part src/rules
part src/working_promises
part src/working_rules
part proofs/calendar, proofs/period_promises, proofs/promises, proofs/rules, proofs/weekly
part proofs/working_promises

must only panic explicitly
