// Logs that begin after their subjects did.

import dwell { Anomaly, Change, History, Policy, StateClock }
import ../src/helpers { day_of, hour }

const late_export: List<(Int, Str?, Str)> = [
  (12, "open", "held"),
  (14, "held", "open"),
  (16, "open", "done"),
]

fn four_hours_open() -> StateClock<Text> { StateClock { runs_in: ["open"], limit: 4h } }

test "a lost start is listed, and no stay is made up for it" {
  history = day_of(late_export, contradictory: each(:apply, :skip))
  expect history.anomalies == [Anomaly { change: 0, reason: :start_missing("open") }]

  timeline = history.timelines["ticket"]
  expect timeline.stays.map(stay => (stay.state, stay.since, stay.elapsed(), stay.visit))
    == [("held", hour(12), 2h, 1), ("open", hour(14), 2h, 1), ("done", hour(16), 2h, 1)]
  expect not timeline.current().is_finished()
  expect timeline.read_clock(four_hours_open()).status == :paused(2h)
}

test "the first change is the oldest, and may come from the state that it enters" {
  previous: Str? = each(none, "open")
  history = day_of(late_export + [(9, previous, "open")])
  if previous is none {
    expect history.anomalies.is_empty()
  } else {
    expect history.anomalies == [Anomaly { change: 3, reason: :start_missing("open") }]
  }

  timeline = history.timelines["ticket"]
  expect timeline.stays.map(stay => (stay.state, stay.elapsed(), stay.visit))
    == [("open", 3h, 1), ("held", 2h, 1), ("open", 2h, 2), ("done", 2h, 1)]
  expect timeline.read_clock(four_hours_open()).status == :reached(hour(15))
}

test "a first change that's superseded is listed twice, with its lost start first" {
  rows: List<(Int, Str?, Str)> = [(12, "open", "held"), (12, "held", "done")]
  for (history, first, second) in [
    (day_of(rows), Size(0), Size(1)),
    (day_of(rows.reversed(), :in_reverse_list_order), Size(1), Size(0)),
  ] {
    expect history.anomalies == [
      Anomaly { change: first, reason: :start_missing("open") },
      Anomaly { change: first, reason: :superseded_by(second) },
    ]

    expect history.timelines["ticket"].stays.map(stay => (stay.state, stay.since))
      == [("done", hour(12))]
  }
}

test "a duplicate, or a change after the closing time, is only that" {
  changes: List<Change<Text, Text>> = [
    Change { subject: "A", at: hour(12), state: "held", previous: "open" },
    Change { subject: "A", at: hour(12), state: "held", previous: "open" },
    Change { subject: "B", at: hour(19), state: "held", previous: "open" },
    Change { subject: "C", at: hour(18), state: "done", previous: "held" },
  ]

  policy = Policy<Text> { simultaneous: :in_list_order, contradictory: :apply }
  history = History.new(changes, hour(18), policy)
  expect history.anomalies == [
    Anomaly { change: 0, reason: :start_missing("open") },
    Anomaly { change: 1, reason: :duplicate_of(0) },
    Anomaly { change: 2, reason: :after_closing },
    Anomaly { change: 3, reason: :start_missing("held") },
  ]

  expect not history.timelines.has("B")
  expect history.timelines["C"].stays.map(stay => (stay.state, stay.elapsed())) == [("done", 0s)]
}

test "a lost start can't be seen if the first change names no earlier state" {
  expect day_of([(12, none, "held"), (14, "held", "open")]).anomalies.is_empty()
}
