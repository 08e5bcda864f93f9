// Clocks with a calendar. Times are London's, unless a test says otherwise.

import dwell { Calendar, History, Limit, SpecialDate, StateClock, Week, WorkingReading }
import zone { Zone }
import ../src/helpers {
  change, date, history_of, london, london_zone, office, office_week, span, utc, weekend_ticket,
}

fn open_from(since: Str, closing: Str) -> History<Text, Text> {
  history_of([change("ticket", london(since), "open")], london(closing))
}

fn reading(
  history: History<Text, Text>,
  limit: Limit,
  calendar: Calendar = office(),
) -> WorkingReading {
  history.read_working_clocks(StateClock { runs_in: ["open"], limit }, calendar)["ticket"]
}

fn running(elapsed: Duration, left: Duration, due: Moment?) -> WorkingReading {
  WorkingReading { elapsed, status: :running(left), due }
}

fn reached(elapsed: Duration, at: Moment) -> WorkingReading {
  WorkingReading { elapsed, status: :reached(at), due: none }
}

test "a clock counts only working time in its states" {
  expect reading(weekend_ticket(), 8h) == running(3h, 5h, london("2027-01-11 16:00"))
}

test "a limit is reached at the end of Friday, and not at the start of Monday" {
  history = open_from("2027-01-08 09:00", closing: "2027-01-09 12:00")
  expect reading(history, 8h) == reached(8h, london("2027-01-08 17:00"))
  expect reading(history, 8h + 1us) == running(8h, 1us, london("2027-01-11 09:00") + 1us)
  expect reading(history, 9h) == running(8h, 1h, london("2027-01-11 10:00"))
  expect reading(history, 16h) == running(8h, 8h, london("2027-01-11 17:00"))
}

test "a paused clock has no due moment" {
  history = history_of(
    [
      change("ticket", london("2027-01-08 09:00"), "open"),
      change("ticket", london("2027-01-08 18:00"), "waiting"),
    ],
    closing: london("2027-01-09 12:00"),
  )

  expect reading(history, 9h) == WorkingReading { elapsed: 8h, status: :paused(1h), due: none }
}

test "special dates move a due moment" {
  history = open_from("2026-12-23 15:00", closing: "2026-12-24 10:00")
  var christmas: List<SpecialDate> = [
    SpecialDate { date: date("2026-12-24"), spans: [span(9h, 12h)] },
    SpecialDate { date: date("2026-12-25"), spans: [] },
    SpecialDate { date: date("2026-12-28"), spans: [] },
  ]

  expect reading(history, 8h, office(christmas)) == running(3h, 5h, london("2026-12-29 12:00"))

  christmas.push(SpecialDate { date: date("2026-12-26"), spans: [span(10h, 14h)] })
  expect reading(history, 8h, office(christmas)) == running(3h, 5h, london("2026-12-26 13:00"))
}

test "a clock follows the zone when its clocks go forward" {
  history = open_from("2027-03-26 16:00", closing: "2027-03-29 12:00")
  expect reading(history, 2h) == reached(4h, utc("2027-03-29 09:00"))
}

test "a limit can be reached on either pass through a repeated hour" {
  calendar = Calendar.new(london_zone(), Week { sunday: [span(0h, 1h + 30m)] })
  history = open_from("2027-10-30 12:00", closing: "2027-10-31 12:00")
  expect reading(history, 90m, calendar) == reached(2h, utc("2027-10-31 00:30"))
  expect reading(history, 91m, calendar) == reached(2h, utc("2027-10-31 01:01"))
}

test "a limit of zero is reached at the first working moment, which may be the closing time" {
  monday = london("2027-01-11 09:00")
  expect reading(open_from("2027-01-09 10:00", "2027-01-10 12:00"), 0s) == running(0s, 0s, monday)
  expect reading(open_from("2027-01-09 10:00", "2027-01-11 09:00"), 0s) == reached(0s, monday)
  expect reading(open_from("2027-01-08 17:00", "2027-01-08 17:00"), 0s) == running(0s, 0s, monday)
}

test "a limit of zero isn't reached by a stay that ends as work starts" {
  history = history_of(
    [
      change("ticket", london("2027-01-09 10:00"), "open"),
      change("ticket", london("2027-01-11 09:00"), "waiting"),
    ],
    closing: london(each("2027-01-11 09:00", "2027-01-11 12:00")),
  )

  expect reading(history, 0s) == WorkingReading { elapsed: 0s, status: :paused(0s), due: none }
}

test "a clock from the year 1 is due unless the working time ends first" {
  calendar = Calendar.new(Zone.new_utc(), office_week())
  history = history_of(
    [change("ticket", utc("0001-01-01 00:00"), "open")],
    closing: utc("2027-01-04 00:00"),
  )
  expect reading(history, 4_228_481h, calendar) == running(4_228_480h, 1h, utc("2027-01-04 10:00"))
  expect reading(history, 30_000_000h, calendar) == running(4_228_480h, 25_771_520h, none)

  longest_duration = (1 << 60) * 1us
  expect reading(history, longest_duration, calendar).due is none
}

test "a clock can be due at the last working moment, but not after it" {
  history = open_from("9999-12-31 16:00", closing: "9999-12-31 16:30")
  expect reading(history, 1h).due == london("9999-12-31 17:00")
  expect reading(history, 1h + 1us).due is none
  expect reading(open_from("9999-12-31 17:00", "9999-12-31 18:00"), 0s) == running(0s, 0s, none)
}
