// Why a Weekly's arithmetic counts its working microseconds.

part of dwell

// The week's spans cover this local time.
spec fn Week.covers(self, local: Int) -> Bool {
  opaque

  weekday = (local.floor_div(day_micros) + 3).floor_mod(7) + 1
  is_inside(local.floor_mod(day_micros), @numbered(weekday))
}

spec fn Weekly.covers(self, local: Int) -> Bool {
  opaque

  minute = local.floor_div(minute_micros).floor_mod(week_minutes)
  @worked[minute + 1] > @worked[minute]
}

// `worked_by`, for a number of any size.
spec fn Weekly.count(self, local: Int) -> Int {
  opaque

  @whole_minutes(local.floor_div(minute_micros)) * minute_micros
    + if @covers(local) { local.floor_mod(minute_micros) } else { 0 }
}

spec fn Weekly.whole_minutes(self, minutes: Int) -> Int {
  minutes.floor_div(week_minutes) * @worked[week_minutes] + @worked[minutes.floor_mod(week_minutes)]
}

proof fn weekly_step(weekly: Weekly, local: Int) {
  claim weekly.count(local + 1) == weekly.count(local) + Int(weekly.covers(local))
}

proof fn weekly_rises(weekly: Weekly, from: Int, to: Int) {
  decreases max(to - from, 0)
  claim if from <= to { 0 <= weekly.count(to) - weekly.count(from) <= to - from }

  if from < to {
    weekly_rises(weekly, from, to - 1)
    weekly_step(weekly, to - 1)
  }
}

// Spans are in whole minutes, so they cover all of a minute or none of it.
proof fn minute_is_whole(week: Week, local: Int) {
  require week.is_valid()
  claim week.covers(local)
    == week.covers_minute(local.floor_div(minute_micros).floor_mod(week_minutes))

  minute = local.floor_div(minute_micros).floor_mod(week_minutes)
  prove local.floor_mod(day_micros)
    == minute % day_minutes * minute_micros + local.floor_mod(minute_micros)
}

spec fn Week.covers_minute(self, minute: Int) -> Bool {
  is_inside(minute % day_minutes * minute_micros, @numbered((minute / day_minutes + 3) % 7 + 1))
}

proof fn some_minute_is_covered(week: Week) {
  require week.is_valid()
  claim any minute in 0..week_minutes { week.covers_minute(minute) }

  prove every weekday in 1..=7 {
    if week.numbered(weekday).size > 0 {
      any minute in 0..week_minutes { week.covers_minute(minute) }
    }
  } by {
    spec start = week.numbered(weekday)[0].start.micros() / minute_micros
    spec first = (weekday + 3) % 7 * day_minutes + start
    prove week.covers_minute(first)
  }
}

proof fn finds_moment(weekly: Weekly, worked: Int, minute: Int) {
  spec total = weekly.worked[week_minutes]
  spec minutes = worked.floor_div(minute_micros)
  spec found = minutes.floor_div(total) * week_minutes + minute
  spec local = found * minute_micros + worked.floor_mod(minute_micros)

  require weekly.count(-max_local_micros) <= worked < weekly.count(max_local_micros)
  require 0 <= minute < week_minutes
  require weekly.worked[minute] <= minutes.floor_mod(total) < weekly.worked[minute + 1]

  claim weekly.covers(local) and weekly.count(local) == worked
  claim -max_local_micros <= local < max_local_micros

  prove local.floor_div(minute_micros) == found
  prove found.floor_div(week_minutes) == minutes.floor_div(total)
    and found.floor_mod(week_minutes) == minute
  weekly_rises(weekly, local + 1, -max_local_micros)
}
