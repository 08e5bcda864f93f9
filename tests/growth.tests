// Checks that the work doesn't grow much faster than the input.

import dwell { Calendar, Change, Contradictory, Simultaneous, SpecialDate, StateClock }
import time
import zone { Offset, Zone }
import ../src/helpers { history_of, hour, office, office_week, span }

// Work that grows with the square of this runs past a test's limit on steps, so don't lift that
// limit with `set_time_limit`.
const size = 300_000

fn every_depot() -> List<Text> { List.filled_by(size, i => "depot {i}") }

// Each parcel spends an hour at each of twenty depots.
fn parcel_scans() -> List<Change<Int, Text>> {
  List.filled_by(size, i => Change { subject: i / 20, at: hour(i % 20), state: "depot {i}" })
}

test "a policy can put many states in order" {
  history = history_of(parcel_scans(), hour(20), :in_state_order(every_depot()))
  expect history.timelines.size == size / 20 and history.anomalies.is_empty()
}

test "a clock can run in many states" {
  history = history_of(parcel_scans(), hour(20))
  readings = history.read_clocks(StateClock { runs_in: every_depot(), limit: 4h })
  expect readings.count((_, reading) => reading.elapsed == 20h) == size / 20

  working = history.read_working_clocks(StateClock { runs_in: every_depot(), limit: 4h }, office())
  expect working.count((_, reading) => reading.elapsed == 8h) == size / 20
}

// Makes every call on `count` changes, with a policy and a clock that name every state.
// test/growth.sh counts the work that this does.
fn use_every_call(count: Int, subjects: Int, states: Int, moments: Int) {
  names = List.filled_by(states, i => "state {i}")

  // Stepping by a prime puts the changes out of order.
  changes = List.filled_by(count, i => Change {
    subject: i % subjects,
    at: hour(i * 7919 % moments),
    state: names[i * 7907 % states],
    previous: names[i / 2 % states],
  })

  clock = StateClock { runs_in: names, limit: 4h }
  calendar = busy_calendar(count / 8)
  orders: List<Simultaneous<Text>> = [
    :in_list_order,
    :in_reverse_list_order,
    :in_state_order(names),
  ]
  for simultaneous in orders {
    for contradictory in Contradictory.all {
      history = history_of(changes, hour(count), simultaneous, contradictory)

      // A head count has every state, so this keeps the answer to the size of the input.
      _ = history.head_counts(List.filled_by(count / states, hour))
      _ = (history.totals(), history.read_clocks(clock))

      timeline = history.timelines[0]
      _ = (timeline.totals(), timeline.read_clock(clock))
      for now in 0..count { _ = timeline.state_at(hour(now)) }

      _ = (history.working_totals(calendar), history.read_working_clocks(clock, calendar))
      _ = (timeline.working_totals(calendar), timeline.read_working_clock(clock, calendar))

      (start, end) = (hour(count / 4), hour(count / 2))
      _ = (history.totals_between(start, end), history.working_totals_between(start, end, calendar))
      _ = (
        timeline.totals_between(start, end),
        timeline.working_totals_between(start, end, calendar),
      )
    }
  }
}

// A calendar with this many clock changes and special dates, and a date with this many spans.
fn busy_calendar(count: Int) -> Calendar {
  offsets = List.filled_by(count, i => (hour(i * 7), Offset { seconds: i % 2 * 3600, name: "" }))
  special_dates = List.filled_by(count, i => SpecialDate {
    date: time.date(hour(i * 7919 % count * 24)),
    spans: List.filled_by(if i == 0 { count } else { 1 }, n => span(n % 24 * 1h, 24h)),
  })

  Calendar.new(Zone.from_changes(offsets[0].1, offsets), office_week(), special_dates)
}
