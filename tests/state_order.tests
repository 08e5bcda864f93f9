// Checks what README.md says that `:in_state_order` costs.

import dwell { Anomaly, History, Simultaneous }
import ../src/helpers { day_of }

const workflow: Simultaneous<Text> = :in_state_order(["open", "held", "done"])

fn stays_in(history: History<Text, Text>) -> List<(Text, Duration)> {
  history.timelines["ticket"].stays.map(stay => (stay.state, stay.elapsed()))
}

test "going backward within a moment strands a ticket under skipping, but not under applying" {
  rows: List<(Int, Str?, Str)> = [
    (9, none, "open"),
    (11, "open", "held"),
    (11, "held", "open"),
    (12, "open", "done"),
  ]

  skipped = day_of(rows, workflow, :skip)
  applied = day_of(rows, workflow, :apply)
  listed = day_of(rows, :in_list_order, :skip)
  expect stays_in(skipped) == [("open", 2h), ("held", 7h)]
  expect stays_in(applied) == [("open", 2h), ("held", 1h), ("done", 6h)]
  expect stays_in(listed) == [("open", 3h), ("done", 6h)]

  expect skipped.anomalies.has(Anomaly { change: 3, reason: :contradiction_skipped("held") })
  for history in [skipped, applied, listed] {
    expect not history.anomalies.any(anomaly => anomaly.reason is :start_missing(_))
  }
}
