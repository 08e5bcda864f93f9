import ./helpers { hour }

fn reopened_ticket() -> Timeline<Text> {
  moves: List<Move<Text>> = [
    Move { at: hour(1), state: "open", change: 0 },
    Move { at: hour(3), state: "closed", change: 1 },
    Move { at: hour(4), state: "open", change: 2 },
  ]

  Timeline.new(moves, hour(9))
}

test "each stay ends where the next begins, and the last is in progress" {
  timeline = reopened_ticket()
  expect timeline.stays == [
    Stay { state: "open", since: hour(1), end: :finished(hour(3)), visit: 1, change: 0 },
    Stay { state: "closed", since: hour(3), end: :finished(hour(4)), visit: 1, change: 1 },
    Stay { state: "open", since: hour(4), end: :in_progress(hour(9)), visit: 2, change: 2 },
  ]

  expect timeline.stays.map(stay => stay.elapsed()) == [2h, 1h, 5h]
  expect timeline.stays.map(stay => stay.is_return()) == [false, false, true]
  expect timeline.stays.map(stay => stay.is_finished()) == [true, true, false]
  expect timeline.started() == hour(1) and timeline.current().since == hour(4)
}

test "at the moment of a change, a subject is in its new state" {
  timeline = reopened_ticket()
  expect timeline.state_at(hour(1) - 1us) is none
  expect timeline.state_at(hour(1)) == "open"
  expect timeline.state_at(hour(3) - 1us) == "open"
  expect timeline.state_at(hour(3)) == "closed"
}

test "the state is known up to the closing time, and not after it" {
  timeline = reopened_ticket()
  expect timeline.state_at(hour(9)) == "open"
  expect timeline.state_at(hour(9) + 1us) fails AfterClosing { .. }
}
