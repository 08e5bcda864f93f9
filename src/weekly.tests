import ./helpers { date, office_week, span }

fn local(day: Str, time_of_day: Duration) -> LocalMicros {
  (date(day).start_of_day() + time_of_day).micros()
}

fn Weekly.between(self, from: LocalMicros, to: LocalMicros) -> Duration {
  (@worked_by(to) - @worked_by(from)) * 1us
}

test "spans come in any order, and overlaps count once" {
  weekly = Weekly.new(Week { monday: [span(14h, 17h), span(9h, 12h), span(11h, 13h)] })
  expect weekly.between(local("2027-01-11", 0h), local("2027-01-11", 24h)) == 7h
}

test "a span includes its start and not its end, before 1970 too" {
  weekly = Weekly.new(office_week())
  friday = each("2027-01-08", "1969-12-26")
  expect weekly.between(local(friday, 0h), local(friday, 9h)) == 0s
  expect weekly.between(local(friday, 9h), local(friday, 9h + 1us)) == 1us
  expect weekly.between(local(friday, 17h - 1us), local(friday, 17h)) == 1us
  expect weekly.between(local(friday, 17h), local(friday, 72h)) == 0s
}

test "whole weeks add up" {
  weekly = Weekly.new(office_week())
  expect weekly.between(local("0001-01-01", 0h), local("2027-01-04", 0h)) == 105_712 * 40h
}

test "a day's number gives its weekday" (day: Date) {
  expect Int(weekday_of(day.day_number())) + 1 == day.weekday()
}
