// Logs that begin after their subjects did.

import dwell { Anomaly, Change, StateClock }
import ../src/helpers { change, history_of, hour }

fn late_export() -> List<Change<Text, Text>> {
  [
    change("ticket", hour(12), "held", previous: "open"),
    change("ticket", hour(14), "open", previous: "held"),
    change("ticket", hour(16), "done", previous: "open"),
  ]
}

fn four_hours_open() -> StateClock<Text> { StateClock { runs_in: ["open"], limit: 4h } }

test "a lost start is listed, and no stay is made up for it" {
  history = history_of(late_export(), hour(18), contradictory: each(:apply, :skip))
  expect history.anomalies == [Anomaly { change: 0, reason: :start_missing("open") }]

  timeline = history.timelines["ticket"]
  expect timeline.stays.map(stay => (stay.state, stay.since, stay.elapsed(), stay.visit))
    == [("held", hour(12), 2h, 1), ("open", hour(14), 2h, 1), ("done", hour(16), 2h, 1)]
  expect not timeline.current().is_finished()
  expect timeline.read_clock(four_hours_open()).status == :paused(2h)
}

test "the first change is the oldest, and may come from the state that it enters" {
  previous: Str? = each(none, "open")
  history = history_of(late_export() + [change("ticket", hour(9), "open", previous)], hour(18))
  if previous is none {
    expect history.anomalies.is_empty()
  } else {
    expect history.anomalies == [Anomaly { change: 3, reason: :start_missing("open") }]
  }

  timeline = history.timelines["ticket"]
  expect timeline.stays.map(stay => (stay.state, stay.elapsed(), stay.visit))
    == [("open", 3h, 1), ("held", 2h, 1), ("open", 2h, 2), ("done", 2h, 1)]
  expect timeline.read_clock(four_hours_open()).status == :reached(hour(15))
}

test "a first change that's superseded is listed twice, with its lost start first" {
  log = [
    change("ticket", hour(12), "held", previous: "open"),
    change("ticket", hour(12), "done", previous: "held"),
  ]
  for (history, first, second) in [
    (history_of(log, hour(18)), Size(0), Size(1)),
    (history_of(log.reversed(), hour(18), :in_reverse_list_order), Size(1), Size(0)),
  ] {
    expect history.anomalies == [
      Anomaly { change: first, reason: :start_missing("open") },
      Anomaly { change: first, reason: :superseded_by(second) },
    ]

    expect history.timelines["ticket"].stays.map(stay => (stay.state, stay.since))
      == [("done", hour(12))]
  }
}

test "a duplicate, or a change after the closing time, is only that" {
  log = [
    change("A", hour(12), "held", previous: "open"),
    change("A", hour(12), "held", previous: "open"),
    change("B", hour(19), "held", previous: "open"),
    change("C", hour(18), "done", previous: "held"),
  ]

  history = history_of(log, hour(18))
  expect history.anomalies == [
    Anomaly { change: 0, reason: :start_missing("open") },
    Anomaly { change: 1, reason: :duplicate_of(0) },
    Anomaly { change: 2, reason: :after_closing },
    Anomaly { change: 3, reason: :start_missing("held") },
  ]

  expect not history.timelines.has("B")
  expect history.timelines["C"].stays.map(stay => (stay.state, stay.elapsed())) == [("done", 0s)]
}

test "a lost start can't be seen if the first change names no earlier state" {
  log = [change("ticket", hour(12), "held"), change("ticket", hour(14), "open", previous: "held")]
  expect history_of(log, hour(18)).anomalies.is_empty()
}
