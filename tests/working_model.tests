// Compares working time with the slow model in desks.tests.

import dwell { Span }
import tzdata
import ../src/helpers { span, utc }
import ./desks { Desk, Hours, Tick, tick }

test "working time matches the model" (desk: Desk, from: Tick) {
  hours = desk.hours()
  calendar = hours.calendar()
  for to in 0..=80 {
    expect calendar.working_time(tick(from), tick(to)) == hours.working_time(tick(from), tick(to))
    for at in [tick(to) - 1us, tick(to), tick(to) + 1us] {
      expect calendar.working_time(at, at + 1us) == Int(hours.is_working(at)) * 1us
    }
  }
}

test "working time matches the model around real clock changes" {
  // Each of these has an odd change: by seconds, by half an hour, at midnight or by a whole day.
  (name, after) = each(
    ("Europe/London", "1847-01-01"),
    ("Europe/London", "9999-06-01"),
    ("Africa/Monrovia", "1971-01-01"),
    ("Australia/Lord_Howe", "2027-01-01"),
    ("America/Sao_Paulo", "2018-01-01"),
    ("America/Sao_Paulo", "2018-06-01"),
    ("America/Juneau", "1867-01-01"),
  )

  spans: List<Span> = [span(0h, 1m), span(31m, 1h + 45m), span(15h, 16h), span(23h + 7m, 24h)]
  zone = try tzdata.load(name)
  hours = Hours { zone, weekdays: List.filled(7, spans), special_dates: [] }
  change = try zone.next_change(utc("{after} 00:00"))
  (from, to) = (change - 3h, change + 3h)
  expect hours.calendar().working_time(from, to) == hours.working_time(from, to, 1s)
}
