// Runs a million changes through a history, its totals, head counts and a clock, in shapes that
// would show work that grows too fast. large_working.stet adds a calendar, and large_periods.stet
// adds periods.

import dwell { Anomaly, Change, History, Policy, StateClock }
import ./common { check, size }

fn main() {
  run("many short trails", subjects: 200_000, states: 7, moments: size)
  run("one long trail", subjects: 1, states: 7, moments: size)
  run("all at one moment", subjects: 1, states: 7, moments: 1)
  run("a thousand states", subjects: 1000, states: 1009, moments: size)
  lose_every_start()
}

fn run(shape: Str, subjects: Int, states: Int, moments: Int) {
  // Stepping by a prime puts the changes out of order.
  changes = List.filled_by(size, i => Change {
    subject: i % subjects,
    at: minute(i * 7919 % moments),
    state: i % states,
  })

  closing = minute(size)
  start = Clock.monotonic()

  history = History.new(changes, closing, Policy<Int> {
    simultaneous: :in_reverse_list_order,
    contradictory: :apply,
  })

  tallies = history.totals().map((_, totals) => totals.all())
  counts = history.head_counts(List.filled_by(1000, i => minute(size - i * 1000)))
  readings = history.read_clocks(StateClock { runs_in: [0], limit: 4h })
  Console.print("{shape}: {Clock.monotonic() - start}")

  // No change here is listed twice, or both listed and kept.
  check(tallies.sum(tally => Int(tally.stays)) + history.anomalies.size == size, "stays")
  check(counts[0].by_state.values().sum() == subjects, "head counts")

  on_clocks = readings.values().sum(reading => i128(reading.elapsed.micros()))
  check(on_clocks == history.totals()[0].all().micros, "clocks")
}

// Each subject's first change is superseded too, so sorting has to keep its two listings in order.
fn lose_every_start() {
  subjects = size / 2
  changes = List.filled_by(size, i => Change<Int, Int> {
    subject: i * 7919 % subjects,
    at: minute(0),
    state: 2 - i / subjects,
    previous: 1 - i / subjects,
  })

  start = Clock.monotonic()
  history = History.new(changes, minute(1), Policy<Int> {
    simultaneous: :in_reverse_list_order,
    contradictory: :skip,
  })

  Console.print("every start lost: {Clock.monotonic() - start}")

  expected = List.filled_by(size, i => Anomaly<Int> {
    change: subjects + i / 2,
    reason: if i % 2 == 0 { :start_missing(0) } else { :superseded_by(i / 2) },
  })

  check(history.anomalies == expected, "lost starts")
}

fn minute(n: Int) -> Moment { Moment.epoch() + n * 1m }
