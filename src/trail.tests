import ./helpers { hour }

// Applies (hour, previous, state) steps in the order given.
fn trail_of(steps: [(Int, Str?, Str)], contradictory: Contradictory = :apply) -> Trail<Text> {
  var trail = Trail<Text> {}
  for change, (at, previous, state) in steps {
    trail.apply(Move { at: hour(at), state, change }, previous, contradictory)
  }

  trail.settle()
  trail
}

fn Trail.kept(self) -> List<Size> { @moves.map(move => move.change) }

test "changes that follow one another aren't listed" {
  trail = trail_of([(1, none, "open"), (2, "open", "held"), (3, none, "open")], each(:apply, :skip))
  expect trail.kept() == [0, 1, 2] and trail.anomalies.is_empty()
}

test "a first change is applied whatever it came from, and is listed with that state" {
  trail =
    trail_of([(1, "draft", "open"), (2, "open", "held"), (3, none, "open")], each(:apply, :skip))
  expect trail.kept() == [0, 1, 2]
  expect trail.anomalies == [Anomaly { change: 0, reason: :start_missing("draft") }]
}

test "a repeated state doesn't start a stay" {
  trail = trail_of([(1, none, "open"), (2, none, "open")])
  expect trail.kept() == [0]
  expect trail.anomalies == [Anomaly { change: 1, reason: :already_in_state }]
}

test "a change that's delivered twice is a duplicate, and not a contradiction" {
  trail =
    trail_of([(1, none, "open"), (2, "open", "held"), (2, "open", "held")], each(:apply, :skip))
  expect trail.kept() == [0, 1]
  expect trail.anomalies == [Anomaly { change: 2, reason: :duplicate_of(1) }]
}

test "a chain of changes at one moment ends in its last state" {
  trail =
    trail_of([(1, none, "open"), (2, "open", "held"), (2, "held", "done")], each(:apply, :skip))
  expect trail.kept() == [0, 2]
  expect trail.anomalies == [Anomaly { change: 1, reason: :superseded_by(2) }]
}

test "leaving and coming back at one moment doesn't break a stay" {
  trail = trail_of([(1, none, "open"), (2, "open", "held"), (2, "held", "open")])
  expect trail.kept() == [0]
  expect trail.anomalies == [
    Anomaly { change: 1, reason: :superseded_by(2) },
    Anomaly { change: 2, reason: :already_in_state },
  ]
}

test "a repeated state is superseded if the stay ends at that moment" {
  trail = trail_of([(1, none, "open"), (2, none, "open"), (2, none, "done")])
  expect trail.kept() == [0, 2]
  expect trail.anomalies == [Anomaly { change: 1, reason: :superseded_by(2) }]
}

test "a change that comes back at once, and is delivered twice, doesn't contradict itself" {
  trail = trail_of(
    [(1, none, "open"), (2, "open", "held"), (2, "held", "open"), (2, "held", "open")],
    each(:apply, :skip),
  )
  expect trail.kept() == [0]
  expect trail.anomalies == [
    Anomaly { change: 1, reason: :superseded_by(2) },
    Anomaly { change: 3, reason: :duplicate_of(2) },
    Anomaly { change: 2, reason: :already_in_state },
  ]
}

test "a contradiction is applied or skipped, and is listed either way" {
  steps: List<(Int, Str?, Str)> = [(1, none, "open"), (2, "held", "done")]
  applied = trail_of(steps, :apply)
  expect applied.kept() == [0, 1]
  expect applied.anomalies == [Anomaly { change: 1, reason: :contradiction_applied("open") }]

  skipped = trail_of(steps, :skip)
  expect skipped.kept() == [0]
  expect skipped.anomalies == [Anomaly { change: 1, reason: :contradiction_skipped("open") }]
}

test "a return from a state that was never entered shows that a change is missing" {
  trail = trail_of([(1, none, "open"), (5, "held", "open")])
  expect trail.kept() == [0]
  expect trail.anomalies == [
    Anomaly { change: 1, reason: :contradiction_applied("open") },
    Anomaly { change: 1, reason: :already_in_state },
  ]
}
