// Why a Calendar's periods count its working microseconds. Moments here are in microseconds.

part of dwell

spec fn Pace.covers(self, at: Int, weekly: Weekly) -> Bool {
  match self {
    :idle => false
    :busy => true
    :weekly(offset) => weekly.covers(at + offset * 1_000_000)
  }
}

// `worked_by`, for a number of any size.
spec fn Pace.count(self, at: Int, weekly: Weekly) -> Int {
  match self {
    :idle => 0
    :busy => at
    :weekly(offset) => weekly.count(at + offset * 1_000_000)
  }
}

proof fn pace_rises(pace: Pace, weekly: Weekly, from: Int, to: Int) {
  claim if from <= to {
    0 <= pace.count(to, weekly) - pace.count(from, weekly) <= to - from
  }

  claim pace.count(from + 1, weekly) == pace.count(from, weekly) + Int(pace.covers(from, weekly))

  if pace is :weekly(offset) {
    weekly_rises(weekly, from + offset * 1_000_000, to + offset * 1_000_000)
  }
}

// The working microseconds before a moment, if this period lasts that long.
spec fn Period.worked_by(self, at: Int, weekly: Weekly) -> Int {
  @worked + @pace.count(at, weekly) - @pace.count(@since.micros(), weekly)
}

// Each period starts after the one before, and carries on its count.
spec fn are_joined(periods: [Period], weekly: Weekly) -> Bool {
  (every later in 0..periods.size {
    every earlier in 0..later { periods[earlier].since < periods[later].since }
  })
    and every i in 1..periods.size {
      periods[i].worked == periods[i - 1].worked_by(periods[i].since.micros(), weekly)
    }
}

spec fn is_in_period(at: Int, periods: [Period], i: Int) -> Bool {
  0 <= i < periods.size
    and periods[i].since.micros() <= at
    and (i + 1 == periods.size or at < periods[i + 1].since.micros())
}

spec fn Calendar.covers(self, at: Int) -> Bool {
  opaque

  any i, period in @periods {
    is_in_period(at, @periods, i) and period.pace.covers(at, @weekly)
  }
}

// The working microseconds before a moment.
spec fn Calendar.count(self, at: Int) -> Int {
  opaque

  range_list(first_moment.micros(), at).count(earlier => @covers(earlier))
}

proof fn calendar_rises(calendar: Calendar, from: Int, to: Int) {
  require from >= first_moment.micros()
  decreases max(to - from, 0)
  claim if from <= to { 0 <= calendar.count(to) - calendar.count(from) <= to - from }
  claim if from <= to {
    calendar.count(to) - calendar.count(from)
      == range_list(from, to).count(at => calendar.covers(at))
  }

  if from < to { calendar_rises(calendar, from, to - 1) }
}

// A period's own count is right, from its start to its end.
proof fn period_counts(calendar: Calendar, i: Int, at: Int) {
  spec periods = calendar.periods

  require 0 <= i < periods.size and periods[i].since.micros() <= at
  require i + 1 == periods.size or at <= periods[i + 1].since.micros()
  decreases (i, at - periods[i].since.micros())

  claim calendar.count(at) == periods[i].worked_by(at, calendar.weekly)

  if at > periods[i].since.micros() {
    period_counts(calendar, i, at - 1)
    pace_rises(periods[i].pace, calendar.weekly, at - 1, at)
  } else if i > 0 {
    period_counts(calendar, i - 1, at)
  }
}

proof fn period_covers(calendar: Calendar, i: Int, at: Int) {
  require is_in_period(at, calendar.periods, i)
  claim calendar.covers(at) == calendar.periods[i].pace.covers(at, calendar.weekly)
}

// The last period never ends, and has no working time.
proof fn work_ends(calendar: Calendar) {
  spec last = calendar.periods.size - 1

  claim every at: Moment {
    calendar.count(at.micros() + 1) <= calendar.periods[last].worked
  } by {
    spec end = max(at.micros() + 1, calendar.periods[last].since.micros())
    period_counts(calendar, last, end)
  }
}

// Up to `end`, this pace gives the hours' own answer.
spec fn Hours.go_at(self, pace: Pace, from: Int, end: Int) -> Bool {
  every local: LocalMicros {
    if from <= local < end {
      @cover_local(local) == match pace {
        :idle => false
        :busy => true
        :weekly(_) => @week.covers(local)
      }
    }
  }
}

proof fn calendar_is_ordered(calendar: Calendar) {
  claim every at: Moment {
    calendar.count(at.micros() + 1) == calendar.count(at.micros()) + Int(calendar.is_working(at))
  }

  claim every a: Moment {
    every b: Moment {
      if a < b {
        calendar.count(a.micros()) + Int(calendar.is_working(a)) <= calendar.count(b.micros())
      }
    }
  }
}

// A count that's between two periods' is reached inside the first.
proof fn period_has(calendar: Calendar, i: Int, at: Int) {
  spec periods = calendar.periods
  spec weekly = calendar.weekly

  require 0 <= i < periods.size - 1 and periods[i].pace.covers(at, weekly)
  require periods[i].worked <= periods[i].worked_by(at, weekly) < periods[i + 1].worked

  claim is_in_period(at, periods, i)
  claim calendar.covers(at) and calendar.count(at) == periods[i].worked_by(at, weekly)

  pace_rises(periods[i].pace, weekly, at + 1, periods[i].since.micros())
  pace_rises(periods[i].pace, weekly, periods[i + 1].since.micros(), at)
  period_counts(calendar, i, at)
}

proof fn measure_rises(measure: Measure) {
  claim every from: Moment {
    every to: Moment {
      if to <= from { measure.micros(from, to) == 0 }
    }
  }

  claim if measure is :working_time(calendar) {
    every a: Moment {
      every b: Moment {
        if a <= b { calendar.count(a.micros()) <= calendar.count(b.micros()) }
      }
    }
  }
}
