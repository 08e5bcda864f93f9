// A week's spans, repeated without end, for measuring any stretch of local time in one step.

part of dwell

const second_micros = 1_000_000
const minute_micros = 60 * second_micros
const day_minutes = 24 * 60
const day_micros = day_minutes * minute_micros
const week_minutes = 7 * day_minutes

// What a zone's clock shows, in microseconds from 00:00 on 1 January 1970.
type LocalMicros = Int where -max_local_micros <= it <= max_local_micros

// `worked` has the number of working minutes before each minute of the week, and then the week's
// total. These weeks start on Thursday, as 1970 did.
type Weekly { worked: List<Int> }
  claim @worked.size == week_minutes + 1 and @worked[0] == 0 and @worked[week_minutes] > 0
  claim every minute in 0..week_minutes { 0 <= @worked[minute + 1] - @worked[minute] <= 1 }
  claim every minute, before in @worked { 0 <= before <= minute }

fn Weekly.new(week: Week) -> Weekly {
  proved require week.is_valid()
  claim every local: LocalMicros { result.covers(local) == week.covers(local) } by {
    minute_is_whole(week, local)
  }

  var worked: List<Int> = [0]
  for minute in 0..week_minutes {
    invariant worked.size == minute + 1 and worked[0] == 0
    invariant every done, before in worked { 0 <= before <= done }
    invariant every done in 0..minute {
      worked[done + 1] == worked[done] + Int(week.covers_minute(done))
    }

    invariant every done in 0..minute {
      if week.covers_minute(done) { worked[minute] > 0 }
    }

    spans = week.on(weekday_of(minute / day_minutes))
    worked.push(worked[minute] + Int(spans.any(span => span.covers(minute % day_minutes * 1m))))
  }

  proof some_minute_is_covered(week)
  Weekly { worked }
}

// The weekday of a day that's counted from 1 January 1970.
fn weekday_of(day: Int) -> Weekday { Weekday.all[(day.floor_mod(7) + Int(Weekday.thursday)) % 7] }

// The working microseconds from 1970 to a local time, which are negative for an earlier one.
fn Weekly.worked_by(self, local: LocalMicros) -> Int {
  claim result == @count(local)
  claim -max_worked_micros <= result <= max_worked_micros

  minutes = local.floor_div(minute_micros)
  minute = minutes.floor_mod(week_minutes)
  whole = minutes.floor_div(week_minutes) * @worked[week_minutes] + @worked[minute]
  is_working = @worked[minute + 1] > @worked[minute]
  whole * minute_micros + if is_working { local.floor_mod(minute_micros) } else { 0 }
}

// The working microsecond at which `worked_by` gives this count.
fn Weekly.moment_of(self, worked: Int) -> LocalMicros {
  proved require @count(-max_local_micros) <= worked < @count(max_local_micros)
  claim @covers(result) and @count(result) == worked

  minutes = worked.floor_div(minute_micros)
  in_week = minutes.floor_mod(@worked[week_minutes])
  weeks = minutes.floor_div(@worked[week_minutes])
  minute = @worked.partition_point(before => before <= in_week) - 1
  proof finds_moment(self, worked, minute)
  (weeks * week_minutes + minute) * minute_micros + worked.floor_mod(minute_micros)
}
