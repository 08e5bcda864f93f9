import tzdata
import ./helpers { date, london, london_zone, night_week, office, office_week, span, utc }

fn Calendar.on_london_day(self, day: Str) -> Duration {
  @working_time(london("{day} 00:00"), london("{day} 23:59") + 1m)
}

test "there's no working time unless the second moment is later" {
  calendar = office()
  noon = london("2027-01-08 12:00")
  expect calendar.working_time(noon, noon + 1us) == 1us
  expect calendar.working_time(noon, noon) == 0s
  expect calendar.working_time(noon, noon - 1h) == 0s
}

test "a skipped local time never counts, and a repeated one counts both times" {
  (end, in_spring, in_autumn) = each((1h + 30m, 1h, 2h), (24h, 23h, 25h))
  spans = [span(0h, end)]
  specials = ["2027-03-28", "2027-10-31"].map(day => SpecialDate { date: date(day), spans })
  for calendar in [Calendar.new(london_zone(), Week { sunday: spans }), office(specials)] {
    expect calendar.on_london_day("2027-03-28") == in_spring
    expect calendar.on_london_day("2027-10-31") == in_autumn
  }
}

test "a special date's spans replace its weekday's, and their overlaps count once" {
  calendar = office([
    SpecialDate { date: date("2027-01-12"), spans: [] },
    SpecialDate {
      date: date("2027-01-11"),
      spans: [span(14h, 17h), span(9h, 12h), span(11h, 13h)],
    },
  ])

  days = ["2027-01-08", "2027-01-11", "2027-01-12", "2027-01-13"]
  expect days.map(day => calendar.on_london_day(day)) == [8h, 7h, 0h, 8h]
}

test "a holiday cuts two night shifts short, and two special dates cancel one" {
  (friday, saturday) = (date("2026-12-25"), date("2026-12-26"))
  holiday = Calendar.new(london_zone(), night_week(), [SpecialDate { date: friday, spans: [] }])
  canceled = Calendar.new(london_zone(), night_week(), [
    SpecialDate { date: friday, spans: [span(0h, 6h)] },
    SpecialDate { date: saturday, spans: [] },
  ])

  noon = london("2026-12-25 12:00")
  expect holiday.working_time(noon - 24h, noon) == 2h
  expect holiday.working_time(noon, noon + 24h) == 6h
  expect canceled.working_time(noon - 24h, noon) == 8h
  expect canceled.working_time(noon, noon + 24h) == 0h
}

test "a date that a zone skipped has no working time, even if it's special" {
  // Samoa went from Thursday 29 December 2011 to Saturday the 31st.
  friday = SpecialDate { date: date("2011-12-30"), spans: [span(0h, 24h)] }
  specials: List<SpecialDate> = each([], [friday])
  calendar = Calendar.new(try tzdata.load("Pacific/Apia"), office_week(), specials)
  expect calendar.working_time(utc("2011-12-29 10:00"), utc("2012-01-01 10:00")) == 8h
}

test "working time starts with the local year 0, and ends with 9999" {
  (rule, ahead) = each(("UTC0", 0h), ("EAST-14", 14h), ("WEST12", -12h))
  day = [span(0h, 24h)]
  week = Week { ..office_week(), friday: day, saturday: day }
  calendar = Calendar.new(try zone.parse_posix(rule), week)

  // The first date is a Saturday, and the last is a Friday.
  start = date("0000-01-01").start_of_day() - ahead
  end = date("9999-12-31").start_of_day() + 24h - ahead
  last_moment = first_moment + (1 << 60) * 1us
  expect calendar.working_time(first_moment, start + 1us) == 1us
  expect calendar.working_time(end - 1us, last_moment) == 1us
  expect calendar.working_time(first_moment, last_moment) == 521_775 * 80h
}

test "a calendar with bad hours isn't made" {
  expect Calendar.new(london_zone(), Week {}) fails :no_weekday_has_a_span
}

test "the first and the last date can be special" {
  day = date(each("0000-01-01", "9999-12-31"))
  calendar = Calendar.new(Zone.new_utc(), office_week(), [
    SpecialDate { date: day, spans: [span(0h, 1h), span(22h, 24h)] },
  ])
  expect calendar.working_time(day.start_of_day(), day.start_of_day() + 24h) == 3h
}
