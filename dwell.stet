// Turns lists of status changes into stays, revisits and head counts at any moment, with clocks
// that run only in chosen states. With a calendar, totals and clocks count only working hours.

pub module

import time { Date }
import zone { OffsetSeconds, Zone }

// Each topic has the same file name in every folder that it's in:
// - src/ has the code, with each function's claims at its top. Nothing in the other folders runs.
// - rules/ has README.md's rules as spec functions, which the public calls' claims name.
// - promises/ has what a user can count on across several calls, or of the finished history.
// - proofs/ has the lemmas, and the spec functions that are about how the code works inside.

// From a list of changes to each subject's stays.
part src/changes, rules/changes, promises/changes, proofs/changes
part src/trail, proofs/trail
part src/timeline, rules/timeline, promises/timeline, proofs/timeline
part src/history, rules/history, proofs/history

// Reports on those stays.
part src/head_counts, proofs/head_counts
part src/tallies
part src/totals, rules/totals
part src/periods, rules/periods, promises/periods, proofs/periods
part src/clocks, rules/clocks, promises/clocks, proofs/clocks

// Which time counts.
part src/hours, rules/hours
part src/weekly, proofs/weekly
part src/calendar, rules/calendar, promises/calendar, proofs/calendar
part src/measure, rules/measure, proofs/measure

// How large times can get.
part src/bounds

must only panic explicitly
