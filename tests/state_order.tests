// Checks what README.md says that `:in_state_order` costs.

import dwell { Anomaly, History, Simultaneous, StateClock }
import ../src/helpers { day_of, hour }

const workflow: Simultaneous<Text> = :in_state_order(["open", "held", "done"])

fn stays_in(history: History<Text, Text>) -> List<(Text, Duration)> {
  history.timelines["ticket"].stays.map(stay => (stay.state, stay.elapsed()))
}

test "going backward within a moment strands a ticket under skipping, but not under applying" {
  rows: List<(Int, Str?, Str)> = [
    (9, none, "open"),
    (11, "open", "held"),
    (11, "held", "open"),
    (12, "open", "done"),
  ]

  skipped = day_of(rows, workflow, :skip)
  applied = day_of(rows, workflow, :apply)
  listed = day_of(rows, :in_list_order, :skip)
  expect stays_in(skipped) == [("open", 2h), ("held", 7h)]
  expect stays_in(applied) == [("open", 2h), ("held", 1h), ("done", 6h)]
  expect stays_in(listed) == [("open", 3h), ("done", 6h)]

  expect skipped.anomalies.has(Anomaly { change: 3, reason: :contradiction_skipped("held") })
  for history in [skipped, applied, listed] {
    expect not history.anomalies.any(anomaly => anomaly.reason is :start_missing(_))
  }
}

test "a state that's missing from the order loses to a named one, until it's added" {
  rows: List<(Int, Str?, Str)> = [(9, none, "open"), (9, "open", "spam")]
  missing = day_of(rows, workflow)
  expect stays_in(missing) == [("open", 9h)]
  expect missing.anomalies == [
    Anomaly { change: 1, reason: :start_missing("open") },
    Anomaly { change: 1, reason: :superseded_by(0) },
  ]

  clock = StateClock<Text> { runs_in: ["open"], limit: 4h }
  expect missing.timelines["ticket"].read_clock(clock).status == :reached(hour(13))

  added = day_of(rows, :in_state_order(["open", "held", "done", "spam"]))
  expect stays_in(added) == [("spam", 9h)]
  expect added.anomalies == [Anomaly { change: 0, reason: :superseded_by(1) }]
}
