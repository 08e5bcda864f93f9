// Turns lists of status changes into stays, revisits and head counts at any moment, with clocks
// that run only in chosen states.

pub module

part src/changes, src/clocks, src/head_counts, src/history, src/order, src/timeline, src/totals

must only panic explicitly
