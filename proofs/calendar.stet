// Why a Calendar's periods count its working microseconds. Moments here are in microseconds.

part of dwell

spec fn Pace.covers(self, at: Int, weekly: Weekly) -> Bool {
  match self {
    :idle => false
    :busy => true
    :weekly(offset) => weekly.covers(at + offset * 1_000_000)
  }
}

// `worked_by`, for a number of any size.
spec fn Pace.count(self, at: Int, weekly: Weekly) -> Int {
  match self {
    :idle => 0
    :busy => at
    :weekly(offset) => weekly.count(at + offset * 1_000_000)
  }
}

proof fn pace_rises(pace: Pace, weekly: Weekly, from: Int, to: Int) {
  claim if from <= to {
    0 <= pace.count(to, weekly) - pace.count(from, weekly) <= to - from
  }

  claim pace.count(from + 1, weekly) == pace.count(from, weekly) + Int(pace.covers(from, weekly))

  if pace is :weekly(offset) {
    weekly_rises(weekly, from + offset * 1_000_000, to + offset * 1_000_000)
    weekly_step(weekly, from + offset * 1_000_000)
  }
}

// The working microseconds before a moment, if this period lasts that long.
spec fn Period.worked_by(self, at: Int, weekly: Weekly) -> Int {
  @worked + @pace.count(at, weekly) - @pace.count(@since.micros(), weekly)
}

// Each period starts after the one before, and carries on its count.
spec fn are_joined(periods: [Period], weekly: Weekly) -> Bool {
  (every later in 0..periods.size {
    every earlier in 0..later { periods[earlier].since < periods[later].since }
  })
    and every i in 1..periods.size {
      periods[i].worked == periods[i - 1].worked_by(periods[i].since.micros(), weekly)
    }
}

spec fn is_in_period(at: Int, periods: [Period], i: Int) -> Bool {
  0 <= i < periods.size
    and periods[i].since.micros() <= at
    and (i + 1 == periods.size or at < periods[i + 1].since.micros())
}

spec fn Calendar.covers(self, at: Int) -> Bool {
  opaque

  any i, period in @periods {
    is_in_period(at, @periods, i) and period.pace.covers(at, @weekly)
  }
}

// The working microseconds before a moment.
spec fn Calendar.count(self, at: Int) -> Int {
  opaque

  range_list(first_moment.micros(), at).count(earlier => @covers(earlier))
}

proof fn calendar_step(calendar: Calendar, at: Int) {
  require at >= first_moment.micros()
  claim calendar.count(at + 1) == calendar.count(at) + Int(calendar.covers(at))

  unfold calendar.count(at)
  unfold calendar.count(at + 1)
}

proof fn calendar_rises(calendar: Calendar, from: Int, to: Int) {
  require from >= first_moment.micros()
  decreases max(to - from, 0)
  claim if from <= to { 0 <= calendar.count(to) - calendar.count(from) <= to - from }
  claim if from <= to {
    calendar.count(to) - calendar.count(from)
      == range_list(from, to).count(at => calendar.covers(at))
  }

  if from < to {
    calendar_rises(calendar, from, to - 1)
    calendar_step(calendar, to - 1)
  }
}

// A period's own count is right, from its start to its end.
proof fn period_counts(calendar: Calendar, i: Int, at: Int) {
  spec periods = calendar.periods

  require 0 <= i < periods.size and periods[i].since.micros() <= at
  require i + 1 == periods.size or at <= periods[i + 1].since.micros()
  decreases (i, at - periods[i].since.micros())

  claim calendar.count(at) == periods[i].worked_by(at, calendar.weekly)

  if at > periods[i].since.micros() {
    period_counts(calendar, i, at - 1)
    period_covers(calendar, i, at - 1)
    calendar_step(calendar, at - 1)
    pace_rises(periods[i].pace, calendar.weekly, at - 1, at)
  } else if i > 0 {
    period_counts(calendar, i - 1, at)
  } else {
    unfold calendar.count(at)
  }
}

proof fn period_covers(calendar: Calendar, i: Int, at: Int) {
  require is_in_period(at, calendar.periods, i)
  claim calendar.covers(at) == calendar.periods[i].pace.covers(at, calendar.weekly)

  unfold calendar.covers(at)
}

// The last period never ends, and has no working time.
proof fn work_ends(calendar: Calendar) {
  spec last = calendar.periods.size - 1

  claim every at: Moment {
    calendar.count(at.micros() + 1) <= calendar.periods[last].worked
  } by {
    spec end = max(at.micros() + 1, calendar.periods[last].since.micros())
    period_counts(calendar, last, end)
    calendar_rises(calendar, at.micros() + 1, end)
  }
}

// Up to `end`, this pace gives the hours' own answer.
spec fn Hours.go_at(self, pace: Pace, from: Int, end: Int) -> Bool {
  every local: LocalMicros {
    if from <= local < end {
      @cover_local(local) == match pace {
        :idle => false
        :busy => true
        :weekly(_) => @week.covers(local)
      }
    }
  }
}

proof fn outside_the_years(hours: Hours, local: Int) {
  claim if not first_day <= local.floor_div(day_micros) <= last_day { not hours.cover_local(local) }

  time.date_round_trip_from_day(local.floor_div(day_micros))
  unfold hours.cover_local(local)
}

proof fn on_a_plain_date(hours: Hours, local: Int) {
  spec day = local.floor_div(day_micros)

  claim if first_day <= day <= last_day
      and every special in hours.special_dates { time.epoch_day(special.date) != day } {
    hours.cover_local(local) == hours.week.covers(local)
  }

  time.date_round_trip_from_day(day)
  unfold hours.cover_local(local)
  unfold hours.week.covers(local)
}

proof fn on_a_special_date(hours: Hours, special: SpecialDate, local: Int) {
  spec time_of_day = local - time.epoch_day(special.date) * day_micros

  require hours.special_dates.has(special), hours.special_dates.all_distinct(other => other.date)

  claim if 0 <= time_of_day < day_micros {
    hours.cover_local(local) == is_inside(time_of_day, special.spans)
  }

  time.epoch_day_round_trip(special.date)
  if 0 <= time_of_day < day_micros {
    prove local.floor_div(day_micros) == time.epoch_day(special.date)
    prove local.floor_mod(day_micros) == time_of_day
  }

  unfold hours.cover_local(local)
}

proof fn hours_by_date(hours: Hours, in_order: [SpecialDate]) {
  require hours.are_valid() and is_permutation(in_order, hours.special_dates)
  claim every local: LocalMicros {
    if not first_day <= local.floor_div(day_micros) <= last_day { not hours.cover_local(local) }
  } by {
    outside_the_years(hours, local)
  }

  claim every local: LocalMicros {
    if first_day <= local.floor_div(day_micros) <= last_day and every special in in_order {
      time.epoch_day(special.date) != local.floor_div(day_micros)
    } {
      hours.cover_local(local) == hours.week.covers(local)
    }
  } by {
    on_a_plain_date(hours, local)
  }

  claim every special in in_order {
    every local: LocalMicros {
      time_of_day = local - time.epoch_day(special.date) * day_micros
      if 0 <= time_of_day < day_micros {
        hours.cover_local(local) == is_inside(time_of_day, special.spans)
      }
    }
  } by {
    on_a_special_date(hours, special, local)
  }
}

proof fn calendar_is_ordered(calendar: Calendar) {
  claim every at: Moment {
    calendar.count(at.micros() + 1) == calendar.count(at.micros()) + Int(calendar.is_working(at))
  } by {
    calendar_step(calendar, at.micros())
  }

  claim every a: Moment {
    every b: Moment {
      if a < b {
        calendar.count(a.micros()) + Int(calendar.is_working(a)) <= calendar.count(b.micros())
      }
    }
  } by {
    calendar_step(calendar, a.micros())
    calendar_rises(calendar, a.micros() + 1, b.micros())
  }
}

// A count that's between two periods' is reached inside the first.
proof fn period_has(calendar: Calendar, i: Int, at: Int) {
  spec periods = calendar.periods
  spec weekly = calendar.weekly

  require 0 <= i < periods.size - 1 and periods[i].pace.covers(at, weekly)
  require periods[i].worked <= periods[i].worked_by(at, weekly) < periods[i + 1].worked

  claim is_in_period(at, periods, i)
  claim calendar.covers(at) and calendar.count(at) == periods[i].worked_by(at, weekly)

  pace_rises(periods[i].pace, weekly, at, at + 1)
  pace_rises(periods[i].pace, weekly, at + 1, periods[i].since.micros())
  pace_rises(periods[i].pace, weekly, periods[i + 1].since.micros(), at)
  period_covers(calendar, i, at)
  period_counts(calendar, i, at)
}

proof fn no_work_no_time(calendar: Calendar, from: Moment, to: Moment) {
  decreases max(to.micros() - from.micros(), 0)
  claim if every at: Moment {
    if from <= at < to { not calendar.is_working(at) }
  } {
    calendar.working_micros(from, to) == 0
  }

  if from < to {
    no_work_no_time(calendar, from, to - 1us)
    calendar_step(calendar, (to - 1us).micros())
  }
}

proof fn measure_rises(measure: Measure) {
  claim every from: Moment {
    every to: Moment {
      if to <= from { measure.micros(from, to) == 0 }
    }
  }

  claim if measure is :working_time(calendar) {
    every a: Moment {
      every b: Moment {
        if a <= b { calendar.count(a.micros()) <= calendar.count(b.micros()) }
      }
    }
  }

  if measure is :working_time(calendar) { calendar_is_ordered(calendar) }
}
