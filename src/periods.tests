import ./helpers { change, history_of, hour, london, office, tallies }

fn ticket_a() -> List<Change<Text, Text>> {
  [
    change("A", hour(9), "open"),
    change("A", hour(11), "waiting"),
    change("A", hour(14), "open"),
    change("A", hour(16), "closed"),
  ]
}

fn day_of_a() -> History<Text, Text> { history_of(ticket_a(), closing: hour(18)) }

// A line for each tally that isn't empty.
fn lines(by_state: Map<Text, Totals>) -> List<Text> {
  tallies(by_state).filter(found => found.tally != Tally {}).map(found => {
    visit = if found.is_return { "return" } else { "first" }
    end = if found.is_finished { "finished" } else { "in progress" }
    "{found.state}, {visit}: {found.tally.stays} {end}, {found.tally.hours()} h"
  })
}

test "a stay is cut to the period" {
  expect lines(day_of_a().totals_between(hour(10), hour(16))) == [
    "open, first: 1 finished, 1 h",
    "open, return: 1 finished, 2 h",
    "waiting, first: 1 finished, 3 h",
  ]
}

test "a period includes its start and not its end, and has every state" {
  totals = day_of_a().totals_between(hour(11), hour(14))
  expect lines(totals) == ["waiting, first: 1 finished, 3 h"]
  expect totals.keys() == ["open", "waiting", "closed"]
}

test "a return is still a return when the first visit was before the period" {
  expect lines(day_of_a().totals_between(hour(15), hour(16))) == ["open, return: 1 finished, 1 h"]
}

test "a period may begin before anyone had started, for all subjects or one" {
  history = history_of(
    ticket_a() + [change("B", hour(8), "open"), change("B", hour(14), "closed")],
    closing: hour(18),
  )
  expect lines(history.totals_between(hour(6), hour(14)))
    == ["open, first: 2 finished, 8 h", "waiting, first: 1 finished, 3 h"]

  of_b = history.timelines["B"].totals_between(hour(6), hour(14))
  expect of_b.keys() == ["open", "closed"] and lines(of_b) == ["open, first: 1 finished, 6 h"]
}

test "a period that's too early, empty or backward has every state and no stays" {
  // The last two are inside one stay.
  (start, end) = each((6, 9), (11, 11), (14, 11), (12, 12), (13, 12))
  history = day_of_a()
  totals = history.totals_between(hour(start), hour(end))
  expect totals.keys() == ["open", "waiting", "closed"] and lines(totals).is_empty()
  expect history.timelines["A"].totals_between(hour(start), hour(end)) == totals
}

test "a period can't start or end after the closing time" {
  (start, end, late) = each((19, 20, 19), (19, 11, 19), (11, 20, 20))
  history = day_of_a()
  expect history.totals_between(hour(start), hour(end)) fails AfterClosing {
    at: hour(late),
    closing: hour(18),
  }

  expect history.timelines["A"].totals_between(hour(start), hour(end)) fails AfterClosing {
    at: hour(late),
    closing: hour(18),
  }
}

test "a stay that outlasts the period is in progress there" {
  history = day_of_a()
  expect lines(history.totals_between(hour(12), hour(13))) == ["waiting, first: 1 in progress, 1 h"]
  expect history.totals_between(hour(12), hour(14) - 1us)["waiting"].first_visits.finished.stays
    == 0
  expect lines(history.totals_between(hour(16), hour(17))) == ["closed, first: 1 in progress, 1 h"]
  expect lines(history.totals_between(hour(16), hour(18))) == ["closed, first: 1 in progress, 2 h"]
}

test "a stay that begins at the closing time is in no period" {
  history = history_of(ticket_a(), closing: hour(16))
  expect history.totals_between(hour(0), hour(16))["closed"] == Totals {}
  expect history.totals()["closed"].all().stays == 1
}

fn turn_of_the_month() -> History<Text, Text> {
  history_of(
    [
      change("ticket", london("2027-01-29 15:00"), "open"),
      change("ticket", london("2027-02-01 08:00"), "waiting"),
      change("ticket", london("2027-02-01 11:00"), "closed"),
    ],
    closing: london("2027-02-01 12:00"),
  )
}

test "with a calendar, a period has only its working time" {
  history = turn_of_the_month()
  (start, end) = (london("2027-01-29 16:00"), london("2027-02-01 11:00"))
  working = history.working_totals_between(start, end, office())
  expect lines(working) == ["open, first: 1 finished, 1 h", "waiting, first: 1 finished, 2 h"]
  expect history.timelines["ticket"].working_totals_between(start, end, office()) == working
  expect lines(history.totals_between(start, end))
    == ["open, first: 1 finished, 64 h", "waiting, first: 1 finished, 3 h"]
}

test "a stay counts even if none of its time in the period was working time" {
  (start, end) = (london("2027-02-01 00:00"), london("2027-02-01 11:00"))
  expect lines(turn_of_the_month().working_totals_between(start, end, office()))
    == ["open, first: 1 finished, 0 h", "waiting, first: 1 finished, 2 h"]
}

test "with a calendar too, a period can't start or end after the closing time" {
  history = turn_of_the_month()
  closing = history.closing
  late = closing + 1us
  (start, end) = each((closing, late), (late, closing))
  expect history.working_totals_between(start, end, office()) fails AfterClosing {
    at: late,
    closing,
  }

  expect history.timelines["ticket"].working_totals_between(
    start,
    end,
    office(),
  ) fails AfterClosing { at: late, closing }
}
