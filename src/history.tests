import ./helpers { change, history_of, hour }

test "no changes make an empty history" {
  history = history_of<Text, Text>([], closing: hour(9))
  expect history.timelines.is_empty() and history.anomalies.is_empty()
}

test "changes are sorted out by subject and by time" {
  history = history_of(
    [change("a", hour(5), "done"), change("b", hour(5), "open"), change("a", hour(1), "open")],
    closing: hour(9),
  )
  expect history.timelines.keys() == ["a", "b"] and history.anomalies.is_empty()
  expect history.timelines["a"].stays == [
    Stay { state: "open", since: hour(1), end: :finished(hour(5)), visit: 1, change: 2 },
    Stay { state: "done", since: hour(5), end: :in_progress(hour(9)), visit: 1, change: 0 },
  ]

  expect history.timelines["b"].stays
    == [Stay { state: "open", since: hour(5), end: :in_progress(hour(9)), visit: 1, change: 1 }]
}

test "subjects come as the list first names them, and states as their stays first have them" {
  history = history_of(
    [
      change("c", hour(10), "open"),
      change("b", hour(10), "lost"),
      change("a", hour(1), "open"),
      change("b", hour(5), "done"),
      change("b", hour(4), "held"),
    ],
    closing: hour(9),
  )

  expect history.timelines.keys() == ["b", "a"]
  expect history.read_clocks(StateClock { runs_in: [], limit: 1h }).keys() == ["b", "a"]
  expect history.totals().keys() == ["held", "done", "open"]
  expect history.head_counts([hour(0)])[0].by_state.keys() == ["held", "done", "open"]
}

test "a change after the closing time finishes no stay and starts no subject" {
  history = history_of(
    [
      change("a", hour(1), "open"),
      change("a", hour(10), "done"),
      change("b", hour(9_000_000), "open"),
    ],
    closing: hour(9),
  )
  expect history.timelines.keys() == ["a"]
  expect history.timelines["a"].stays.map(stay => stay.end) == [:in_progress(hour(9))]
  expect history.anomalies == [
    Anomaly { change: 1, reason: :after_closing },
    Anomaly { change: 2, reason: :after_closing },
  ]
}

test "a change at the closing time starts a stay that has had no time yet" {
  history =
    history_of([change("a", hour(1), "open"), change("a", hour(9), "done")], closing: hour(9))
  stays = history.timelines["a"].stays
  expect stays.map(stay => (stay.elapsed(), stay.is_finished())) == [(8h, true), (0s, false)]
}

test "a state that lasted no time doesn't make a later visit a return" {
  history = history_of(
    [change("a", hour(1), "held"), change("a", hour(1), "open"), change("a", hour(2), "held")],
    closing: hour(9),
  )
  expect history.timelines["a"].started() == hour(1)
  expect not history.timelines["a"].current().is_return()
  expect history.anomalies == [Anomaly { change: 0, reason: :superseded_by(1) }]
}

test "a stay from the first moment to the last is measured exactly" {
  first = try Moment.checked_from_micros(-(1 << 59))
  last = try Moment.checked_from_micros(1 << 59)
  history = history_of([Change { subject: 1, at: first, state: 0 }], closing: last)
  expect history.timelines[1].current().elapsed().micros() == 1 << 60
}
