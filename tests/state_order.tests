// Checks what README.md says that `:in_state_order` costs.

import dwell { Anomaly, History, Simultaneous, StateClock }
import ../src/helpers { change, history_of, hour }

const workflow: Simultaneous<Text> = :in_state_order(["open", "held", "done"])

fn stays_in(history: History<Text, Text>) -> List<(Text, Duration)> {
  history.timelines["ticket"].stays.map(stay => (stay.state, stay.elapsed()))
}

test "going backward within a moment strands a ticket under skipping, but not under applying" {
  log = [
    change("ticket", hour(9), "open"),
    change("ticket", hour(11), "held", previous: "open"),
    change("ticket", hour(11), "open", previous: "held"),
    change("ticket", hour(12), "done", previous: "open"),
  ]

  skipped = history_of(log, hour(18), workflow, :skip)
  applied = history_of(log, hour(18), workflow, :apply)
  listed = history_of(log, hour(18), :in_list_order, :skip)
  expect stays_in(skipped) == [("open", 2h), ("held", 7h)]
  expect stays_in(applied) == [("open", 2h), ("held", 1h), ("done", 6h)]
  expect stays_in(listed) == [("open", 3h), ("done", 6h)]

  expect skipped.anomalies.has(Anomaly { change: 3, reason: :contradiction_skipped("held") })
  for history in [skipped, applied, listed] {
    expect not history.anomalies.any(anomaly => anomaly.reason is :start_missing(_))
  }
}

test "a state that's missing from the order loses to a named one, until it's added" {
  log = [change("ticket", hour(9), "open"), change("ticket", hour(9), "spam", previous: "open")]
  missing = history_of(log, hour(18), workflow)
  expect stays_in(missing) == [("open", 9h)]
  expect missing.anomalies == [
    Anomaly { change: 1, reason: :start_missing("open") },
    Anomaly { change: 1, reason: :superseded_by(0) },
  ]

  clock = StateClock<Text> { runs_in: ["open"], limit: 4h }
  expect missing.timelines["ticket"].read_clock(clock).status == :reached(hour(13))

  added = history_of(log, hour(18), :in_state_order(["open", "held", "done", "spam"]))
  expect stays_in(added) == [("spam", 9h)]
  expect added.anomalies == [Anomaly { change: 0, reason: :superseded_by(1) }]
}
