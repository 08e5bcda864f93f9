import ./helpers { change, history_of, hour }

fn tickets() -> History<Text, Text> {
  history_of(
    [
      change("a", hour(0), "open"),
      change("a", hour(2), "held"),
      change("a", hour(5), "working"),
      change("b", hour(8), "held"),
    ],
    closing: hour(9),
  )
}

fn reading(runs_in: List<Text>, limit: Limit) -> Reading {
  tickets().timelines["a"].read_clock(StateClock { runs_in, limit })
}

test "time in other states puts off the limit" {
  expect reading(["open", "working"], 3h) == Reading { elapsed: 6h, status: :reached(hour(6)) }
}

test "a limit that's met as the clock pauses is reached then, and not when it resumes" {
  expect reading(["open", "working"], 2h).status == :reached(hour(2))
  expect reading(["open", "working"], 2h + 1us).status == :reached(hour(5) + 1us)
}

test "a limit can be reached at the closing time, but not after it" {
  expect reading(["working"], 4h).status == :reached(hour(9))
  expect reading(["working"], 4h + 1us).status == :running(1us)
}

test "a clock is paused outside its states" {
  expect reading(["open"], 3h) == Reading { elapsed: 2h, status: :paused(1h) }
  expect reading([], 3h) == Reading { elapsed: 0s, status: :paused(3h) }
}

test "a state that's named twice is counted once" {
  expect reading(["open", "open"], 3h).elapsed == 2h
}

test "a limit of zero is reached when the clock first runs" {
  expect reading(["held"], 0s).status == :reached(hour(2))
  expect reading(["lost"], 0s).status == :paused(0s)
}

test "a limit of zero is reached by a stay that begins at the closing time" {
  timeline = history_of(
    [change("a", hour(0), "open"), change("a", hour(9), "held")],
    closing: hour(9),
  ).timelines["a"]
  expect timeline.read_clock(StateClock { runs_in: ["held"], limit: 0s })
    == Reading { elapsed: 0s, status: :reached(hour(9)) }
}

test "a timeline's clock is read the same way with few stays or many" {
  count = each(few_stays, few_stays + 2)
  rows = List.filled_by(count, i => change("a", hour(i), if i % 2 == 0 { "open" } else { "held" }))
  timeline = history_of(rows, closing: hour(count)).timelines["a"]
  expect timeline.read_clock(StateClock { runs_in: ["open"], limit: 3h })
    == Reading { elapsed: count / 2 * 1h, status: :reached(hour(5)) }
}

test "a limit can't be negative" { expect Limit.of(-1us) is none }

test "each subject has a clock of its own" {
  expect tickets().read_clocks(StateClock { runs_in: ["held"], limit: 2h }).into_list() == [
    ("a", Reading { elapsed: 3h, status: :reached(hour(4)) }),
    ("b", Reading { elapsed: 1h, status: :running(1h) }),
  ]
}
