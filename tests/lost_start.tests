// Logs that begin after their subjects did.

import dwell { StateClock }
import ../src/helpers { day_of, hour }

const late_export: List<(Int, Str?, Str)> = [
  (12, "open", "held"),
  (14, "held", "open"),
  (16, "open", "done"),
]

fn four_hours_open() -> StateClock<Text> { StateClock { runs_in: ["open"], limit: 4h } }

test "a lost start is listed, and no stay is made up for it" {
  history = day_of(late_export, contradictory: each(:apply, :skip))
  expect history.anomalies.map(anomaly => anomaly.change) == [0]

  timeline = history.timelines["ticket"]
  expect timeline.stays.map(stay => (stay.state, stay.since, stay.elapsed(), stay.visit))
    == [("held", hour(12), 2h, 1), ("open", hour(14), 2h, 1), ("done", hour(16), 2h, 1)]
  expect not timeline.current().is_finished()
  expect timeline.read_clock(four_hours_open()).status == :paused(2h)
}
