// These inputs are large enough that work which grows with the square of their size runs past a
// test's limit on steps. So don't lift that limit with `set_time_limit`.

import dwell { Change, History, Policy, StateClock }
import ../src/helpers { hour }

const size = 300_000

fn every_depot() -> List<Text> { List.filled_by(size, i => "depot {i}") }

// Each parcel spends an hour at each of twenty depots.
fn parcel_scans() -> List<Change<Int, Text>> {
  List.filled_by(size, i => Change { subject: i / 20, at: hour(i % 20), state: "depot {i}" })
}

test "a policy can put many states in order" {
  policy = Policy<Text> { simultaneous: :in_state_order(every_depot()), contradictory: :apply }
  history = History.new(parcel_scans(), hour(20), policy)
  expect history.timelines.size == size / 20 and history.anomalies.is_empty()
}

test "a clock can run in many states" {
  policy = Policy<Text> { simultaneous: :in_list_order, contradictory: :apply }
  history = History.new(parcel_scans(), hour(20), policy)
  readings = history.read_clocks(StateClock { runs_in: every_depot(), limit: 4h })
  expect readings.count((_, reading) => reading.elapsed == 20h) == size / 20
}
