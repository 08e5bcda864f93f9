import ./helpers { change, history_of, hour, office, office_week, utc, weekend_ticket }

fn two_tickets() -> History<Text, Text> {
  history_of(
    [
      change("a", hour(0), "open"),
      change("a", hour(1), "held"),
      change("a", hour(2), "open"),
      change("a", hour(4), "held"),
      change("a", hour(5), "open"),
      change("b", hour(1), "open"),
    ],
    closing: hour(9),
  )
}

fn Tally.pair(self) -> (Int, Duration?) { (@stays, @time()) }

test "first visits are apart from returns, and finished stays from those in progress" {
  open = two_tickets().totals()["open"]
  expect open.first_visits.finished.pair() == (1, 1h)
  expect open.first_visits.in_progress.pair() == (1, 8h)
  expect open.returns.finished.pair() == (1, 2h)
  expect open.returns.in_progress.pair() == (1, 4h)
  expect open.returns.all().pair() == (2, 6h)
  expect open.all().pair() == (4, 15h)
}

test "a subject's totals have only its own stays" {
  totals = two_tickets().timelines["b"].totals()
  expect totals.keys() == ["open"] and totals["open"].all().pair() == (1, 8h)
}

test "a tally has a mean only if it has stays" {
  totals = two_tickets().totals()
  expect totals["open"].all().mean() == 3h + 45m
  expect totals["held"].returns.in_progress.mean() is none
}

test "a total that's too long for a Duration, or even an Int, is still exact" {
  subjects = each(5, 100)
  hours = 87_600_000  // About 10,000 years.
  changes = List.filled_by(subjects, i => change("{i}", hour(0), "open"))
  all = history_of(changes, closing: hour(hours)).totals()["open"].all()
  expect all.micros == i128(subjects) * hours * 3_600_000_000
  expect all.time() is none
  expect all.hours() == F64(subjects * hours)
  expect all.mean() == hours * 1h
}

test "working totals leave out nights and weekends, but no stay" {
  history = weekend_ticket()
  working = history.working_totals(office())
  expect working.keys() == ["open", "waiting"]
  expect working["open"].first_visits.finished.pair() == (1, 1h)
  expect working["open"].returns.in_progress.pair() == (1, 2h)
  expect working["waiting"].first_visits.finished.pair() == (1, 0h)
  expect history.timelines["ticket"].working_totals(office()) == working

  plain = history.totals()
  expect plain["open"].first_visits.finished.pair() == (1, 18h)
  expect plain["open"].returns.in_progress.pair() == (1, 23h)
  expect plain["waiting"].first_visits.finished.pair() == (1, 26h)
}

test "a stay from the year 1 has its working time" {
  history = history_of(
    [change("ticket", utc("0001-01-01 00:00"), "open")],
    closing: utc("2027-01-04 00:00"),
  )
  calendar = Calendar.new(Zone.new_utc(), office_week())
  expect history.timelines["ticket"].current().working_time(calendar) == 4_228_480h
}
