import ./helpers {
  change, date, history_of, hour, london, london_zone, office, office_week, span, utc,
  weekend_ticket,
}

fn tickets() -> History<Text, Text> {
  history_of(
    [
      change("a", hour(0), "open"),
      change("a", hour(2), "held"),
      change("a", hour(5), "working"),
      change("b", hour(8), "held"),
    ],
    closing: hour(9),
  )
}

fn reading(runs_in: List<Text>, limit: Limit) -> Reading {
  tickets().timelines["a"].read_clock(StateClock { runs_in, limit })
}

test "time in other states puts off the limit" {
  expect reading(["open", "working"], 3h) == Reading { elapsed: 6h, status: :reached(hour(6)) }
}

test "a limit that's met as the clock pauses is reached then, and not when it resumes" {
  expect reading(["open", "working"], 2h).status == :reached(hour(2))
  expect reading(["open", "working"], 2h + 1us).status == :reached(hour(5) + 1us)
}

test "a limit can be reached at the closing time, but not after it" {
  expect reading(["working"], 4h).status == :reached(hour(9))
  expect reading(["working"], 4h + 1us).status == :running(1us)
}

test "a clock is paused outside its states" {
  expect reading(["open"], 3h) == Reading { elapsed: 2h, status: :paused(1h) }
  expect reading([], 3h) == Reading { elapsed: 0s, status: :paused(3h) }
}

test "a state that's named twice is counted once" {
  expect reading(["open", "open"], 3h).elapsed == 2h
}

test "a limit of zero is reached when the clock first runs" {
  expect reading(["held"], 0s).status == :reached(hour(2))
  expect reading(["lost"], 0s).status == :paused(0s)
}

test "a limit of zero is reached by a stay that begins at the closing time" {
  timeline = history_of(
    [change("a", hour(0), "open"), change("a", hour(9), "held")],
    closing: hour(9),
  ).timelines["a"]
  expect timeline.read_clock(StateClock { runs_in: ["held"], limit: 0s })
    == Reading { elapsed: 0s, status: :reached(hour(9)) }
}

test "a timeline's clock is read the same way with few stays or many" {
  count = each(few_stays, few_stays + 2)
  rows = List.filled_by(count, i => change("a", hour(i), if i % 2 == 0 { "open" } else { "held" }))
  timeline = history_of(rows, closing: hour(count)).timelines["a"]
  expect timeline.read_clock(StateClock { runs_in: ["open"], limit: 3h })
    == Reading { elapsed: count / 2 * 1h, status: :reached(hour(5)) }
}

test "a limit can't be negative" { expect Limit.of(-1us) is none }

test "each subject has a clock of its own" {
  expect tickets().read_clocks(StateClock { runs_in: ["held"], limit: 2h }).into_list() == [
    ("a", Reading { elapsed: 3h, status: :reached(hour(4)) }),
    ("b", Reading { elapsed: 1h, status: :running(1h) }),
  ]
}

// The rest have a calendar. Times are London's, unless a test says otherwise.

fn open_from(since: Str, closing: Str) -> History<Text, Text> {
  history_of([change("ticket", london(since), "open")], london(closing))
}

fn working_reading(
  history: History<Text, Text>,
  limit: Limit,
  calendar: Calendar = office(),
) -> WorkingReading {
  history.read_working_clocks(StateClock { runs_in: ["open"], limit }, calendar)["ticket"]
}

fn running(elapsed: Duration, left: Duration, due: Moment?) -> WorkingReading {
  WorkingReading { elapsed, status: :running(left), due }
}

fn reached(elapsed: Duration, at: Moment) -> WorkingReading {
  WorkingReading { elapsed, status: :reached(at), due: none }
}

test "a clock counts only working time in its states" {
  expect working_reading(weekend_ticket(), 8h) == running(3h, 5h, london("2027-01-11 16:00"))
}

test "a limit is reached at the end of Friday, and not at the start of Monday" {
  history = open_from("2027-01-08 09:00", closing: "2027-01-09 12:00")
  expect working_reading(history, 8h) == reached(8h, london("2027-01-08 17:00"))
  expect working_reading(history, 8h + 1us) == running(8h, 1us, london("2027-01-11 09:00") + 1us)
  expect working_reading(history, 9h) == running(8h, 1h, london("2027-01-11 10:00"))
  expect working_reading(history, 16h) == running(8h, 8h, london("2027-01-11 17:00"))
}

test "a paused clock has no due moment" {
  history = history_of(
    [
      change("ticket", london("2027-01-08 09:00"), "open"),
      change("ticket", london("2027-01-08 18:00"), "waiting"),
    ],
    closing: london("2027-01-09 12:00"),
  )

  expect working_reading(history, 9h)
    == WorkingReading { elapsed: 8h, status: :paused(1h), due: none }
}

test "special dates move a due moment" {
  history = open_from("2026-12-23 15:00", closing: "2026-12-24 10:00")
  var christmas: List<SpecialDate> = [
    SpecialDate { date: date("2026-12-24"), spans: [span(9h, 12h)] },
    SpecialDate { date: date("2026-12-25"), spans: [] },
    SpecialDate { date: date("2026-12-28"), spans: [] },
  ]

  expect working_reading(history, 8h, office(christmas))
    == running(3h, 5h, london("2026-12-29 12:00"))

  christmas.push(SpecialDate { date: date("2026-12-26"), spans: [span(10h, 14h)] })
  expect working_reading(history, 8h, office(christmas))
    == running(3h, 5h, london("2026-12-26 13:00"))
}

test "a clock follows the zone when its clocks go forward" {
  history = open_from("2027-03-26 16:00", closing: "2027-03-29 12:00")
  expect working_reading(history, 2h) == reached(4h, utc("2027-03-29 09:00"))
}

test "a limit can be reached on either pass through a repeated hour" {
  calendar = Calendar.new(london_zone(), Week { sunday: [span(0h, 1h + 30m)] })
  history = open_from("2027-10-30 12:00", closing: "2027-10-31 12:00")
  expect working_reading(history, 90m, calendar) == reached(2h, utc("2027-10-31 00:30"))
  expect working_reading(history, 91m, calendar) == reached(2h, utc("2027-10-31 01:01"))
}

test "a limit of zero is reached at the first working moment, which may be the closing time" {
  monday = london("2027-01-11 09:00")
  expect working_reading(open_from("2027-01-09 10:00", "2027-01-10 12:00"), 0s)
    == running(0s, 0s, monday)
  expect working_reading(open_from("2027-01-09 10:00", "2027-01-11 09:00"), 0s)
    == reached(0s, monday)
  expect working_reading(open_from("2027-01-08 17:00", "2027-01-08 17:00"), 0s)
    == running(0s, 0s, monday)
}

test "a limit of zero isn't reached by a stay that ends as work starts" {
  history = history_of(
    [
      change("ticket", london("2027-01-09 10:00"), "open"),
      change("ticket", london("2027-01-11 09:00"), "waiting"),
    ],
    closing: london(each("2027-01-11 09:00", "2027-01-11 12:00")),
  )

  expect working_reading(history, 0s)
    == WorkingReading { elapsed: 0s, status: :paused(0s), due: none }
}

test "a clock from the year 1 is due unless the working time ends first" {
  calendar = Calendar.new(Zone.new_utc(), office_week())
  history = history_of(
    [change("ticket", utc("0001-01-01 00:00"), "open")],
    closing: utc("2027-01-04 00:00"),
  )
  expect working_reading(history, 4_228_481h, calendar)
    == running(4_228_480h, 1h, utc("2027-01-04 10:00"))
  expect working_reading(history, 30_000_000h, calendar) == running(4_228_480h, 25_771_520h, none)

  longest_duration = (1 << 60) * 1us
  expect working_reading(history, longest_duration, calendar).due is none
}

test "a clock can be due at the last working moment, but not after it" {
  history = open_from("9999-12-31 16:00", closing: "9999-12-31 16:30")
  expect working_reading(history, 1h).due == london("9999-12-31 17:00")
  expect working_reading(history, 1h + 1us).due is none
  expect working_reading(open_from("9999-12-31 17:00", "9999-12-31 18:00"), 0s)
    == running(0s, 0s, none)
}
