// Cases that follow one log through several calls. Unless a test says otherwise, the closing time
// is 18:00, and times are London's.

import dwell {
  Anomaly, Calendar, History, SpecialDate, StateClock, Tally, Totals, Week, WorkingReading,
}
import ../src/helpers {
  change, date, history_of, hour, london, london_zone, night_week, office, span, utc,
}

// Each stay's state, length and visit number.
fn stays_in(history: History<Text, Text>) -> List<(Text, Duration, Int)> {
  history.timelines["ticket"].stays.map(stay => (stay.state, stay.elapsed(), stay.visit))
}

// Checks that a state has one stay, and that it's in this tally with this time.
fn expect_only(totals: Totals, tally: Tally, time: Duration) {
  expect tally.stays == 1 and tally.time() == time
  expect totals.all() == tally
}

fn open_for(limit: Duration) -> StateClock<Text> { StateClock { runs_in: ["open"], limit } }

test "after a lost change, skipping goes on until a change names no earlier state" {
  log = [
    change("ticket", hour(9), "open"),
    change("ticket", hour(11), "done", previous: "held"),
    change("ticket", hour(12), "held", previous: "done"),
    change("ticket", hour(14), "done"),
  ]

  skipped = history_of(log, closing: hour(18), contradictory: :skip)
  expect skipped.anomalies == [
    Anomaly { change: 1, reason: :contradiction_skipped("open") },
    Anomaly { change: 2, reason: :contradiction_skipped("open") },
  ]
  expect stays_in(skipped) == [("open", 5h, 1), ("done", 4h, 1)]

  applied = history_of(log, closing: hour(18))
  expect applied.anomalies == [Anomaly { change: 1, reason: :contradiction_applied("open") }]
  expect stays_in(applied) == [("open", 2h, 1), ("done", 1h, 1), ("held", 2h, 1), ("done", 4h, 2)]
}

test "a contradiction's second copy is a duplicate only if the first was applied" {
  log = [
    change("ticket", hour(9), "open"),
    change("ticket", hour(11), "done", previous: "held"),
    change("ticket", hour(11), "done", previous: "held"),
  ]

  skipped = history_of(log, closing: hour(18), contradictory: :skip)
  expect skipped.anomalies == [
    Anomaly { change: 1, reason: :contradiction_skipped("open") },
    Anomaly { change: 2, reason: :contradiction_skipped("open") },
  ]
  expect stays_in(skipped) == [("open", 9h, 1)]

  applied = history_of(log, closing: hour(18))
  expect applied.anomalies == [
    Anomaly { change: 1, reason: :contradiction_applied("open") },
    Anomaly { change: 2, reason: :duplicate_of(1) },
  ]
  expect stays_in(applied) == [("open", 2h, 1), ("done", 7h, 1)]
}

test "head counts and periods leave out the time before a lost start" {
  log = [
    change("ticket", hour(12), "held", previous: "open"),
    change("ticket", hour(14), "open", previous: "held"),
    change("ticket", hour(16), "done", previous: "open"),
  ]

  history = history_of(log, closing: hour(18))
  counts = history.head_counts([hour(11), hour(12)])
  expect counts.all(count => count.by_state.keys() == ["held", "open", "done"])
  expect counts.map(count => count.by_state.values()) == [[0, 0, 0], [1, 0, 0]]

  totals = history.totals_between(hour(9), hour(15))
  expect_only(totals["held"], totals["held"].first_visits.finished, 2h)
  expect_only(totals["open"], totals["open"].first_visits.in_progress, 1h)
  expect totals["done"] == Totals {}
}

test "a working clock over 41 stays reads the same for one ticket as for all" {
  friday = london("2027-01-08 00:00")
  log = List.filled_by(41, i => change("ticket", friday + i * 1h, ["open", "held"][i % 2]))
  history = history_of(log, closing: london("2027-01-09 18:00"))
  (limit, expected) = each(
    (3h, WorkingReading { elapsed: 4h, status: :reached(london("2027-01-08 15:00")), due: none }),
    (5h, WorkingReading { elapsed: 4h, status: :running(1h), due: london("2027-01-11 10:00") }),
  )

  expect history.timelines["ticket"].read_working_clock(open_for(limit), office()) == expected
  expect history.read_working_clocks(open_for(limit), office())["ticket"] == expected
}

test "a period can be split as the clocks go back" {
  calendar = Calendar.new(london_zone(), Week { sunday: [span(0h, 1h + 30m)] })
  opened = utc("2027-10-30 12:00")
  history = history_of([change("ticket", opened, "open")], closing: opened + 48h)
  (start, end, in_all, worked) = each(
    ("2027-10-30 23:00", "2027-11-01 00:00", 25h, 2h),
    ("2027-10-30 23:00", "2027-10-31 01:00", 2h, 1h + 30m),
    ("2027-10-31 01:00", "2027-11-01 00:00", 23h, 30m),
  )

  plain = history.totals_between(utc(start), utc(end))["open"]
  expect_only(plain, plain.first_visits.in_progress, in_all)

  working = history.working_totals_between(utc(start), utc(end), calendar)["open"]
  expect_only(working, working.first_visits.in_progress, worked)
}

test "a holiday stops a night shift's clock at midnight, unless the date keeps its morning" {
  (friday, saturday) = (date("2026-12-25"), date("2026-12-26"))
  history = history_of(
    [change("ticket", london("2026-12-24 22:00"), "open")],
    closing: london("2026-12-25 12:00"),
  )

  holiday = Calendar.new(london_zone(), night_week(), [SpecialDate { date: friday, spans: [] }])
  expect history.read_working_clocks(open_for(8h), holiday)["ticket"]
    == WorkingReading { elapsed: 2h, status: :running(6h), due: london("2026-12-26 06:00") }

  canceled = Calendar.new(london_zone(), night_week(), [
    SpecialDate { date: friday, spans: [span(0h, 6h)] },
    SpecialDate { date: saturday, spans: [] },
  ])
  expect history.read_working_clocks(open_for(8h), canceled)["ticket"]
    == WorkingReading { elapsed: 8h, status: :reached(london("2026-12-25 06:00")), due: none }
}

data Customer { name: Text, calendar: Frozen<Calendar> }

test "customers can share one frozen calendar" {
  calendar = Frozen.of(office())
  (friday, monday) = (london("2027-01-08 12:00"), london("2027-01-11 12:00"))
  for customer in [Customer { name: "Ann", calendar }, Customer { name: "Bob", calendar }] {
    expect customer.calendar.value.working_time(friday, monday) == 8h
  }
}
