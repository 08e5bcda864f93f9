// Why a Calendar's stretches count its working microseconds. Moments here are in microseconds.
// Each `worked_by` is code, and claims to equal the spec function `count` of the same type.

part of dwell

// `local_micros`, for a number of any size.
spec fn to_local(at: Int, offset: OffsetSeconds) -> Int { at + offset * second_micros }

spec fn Pace.covers(self, at: Int, weekly: Weekly) -> Bool {
  match self {
    :idle => false
    :busy => true
    :weekly(offset) => weekly.covers(to_local(at, offset))
  }
}

// `worked_by`, for a number of any size.
spec fn Pace.count(self, at: Int, weekly: Weekly) -> Int {
  match self {
    :idle => 0
    :busy => at
    :weekly(offset) => weekly.count(to_local(at, offset))
  }
}

proof fn pace_rises(pace: Pace, weekly: Weekly, from: Int, to: Int) {
  claim if from <= to {
    0 <= pace.count(to, weekly) - pace.count(from, weekly) <= to - from
  }

  claim pace.count(from + 1, weekly) == pace.count(from, weekly) + Int(pace.covers(from, weekly))

  if pace is :weekly(offset) {
    weekly_rises(weekly, to_local(from, offset), to_local(to, offset))
  }
}

// The working microseconds before a moment, if this stretch lasts that long.
spec fn Stretch.count(self, at: Int, weekly: Weekly) -> Int {
  @worked + @pace.count(at, weekly) - @pace.count(@since.micros(), weekly)
}

// Each stretch starts after the one before, and carries on its count.
spec fn are_joined(stretches: [Stretch], weekly: Weekly) -> Bool {
  (every later in 0..stretches.size {
    every earlier in 0..later { stretches[earlier].since < stretches[later].since }
  })
    and every i in 1..stretches.size {
      stretches[i].worked == stretches[i - 1].count(stretches[i].since.micros(), weekly)
    }
}

spec fn is_in_stretch(at: Int, stretches: [Stretch], i: Int) -> Bool {
  0 <= i < stretches.size
    and stretches[i].since.micros() <= at
    and (i + 1 == stretches.size or at < stretches[i + 1].since.micros())
}

spec fn Calendar.covers(self, at: Int) -> Bool {
  opaque

  any i, stretch in @stretches {
    is_in_stretch(at, @stretches, i) and stretch.pace.covers(at, @weekly)
  }
}

// The working microseconds before a moment.
spec fn Calendar.count(self, at: Int) -> Int {
  opaque

  range_list(first_moment.micros(), at).count(earlier => @covers(earlier))
}

proof fn calendar_rises(calendar: Calendar, from: Int, to: Int) {
  require from >= first_moment.micros()
  decreases max(to - from, 0)
  claim if from <= to { 0 <= calendar.count(to) - calendar.count(from) <= to - from }
  claim if from <= to {
    calendar.count(to) - calendar.count(from)
      == range_list(from, to).count(at => calendar.covers(at))
  }

  if from < to { calendar_rises(calendar, from, to - 1) }
}

// A stretch's own count is right, from its start to its end.
proof fn stretch_counts(calendar: Calendar, i: Int, at: Int) {
  spec stretches = calendar.stretches

  require 0 <= i < stretches.size and stretches[i].since.micros() <= at
  require i + 1 == stretches.size or at <= stretches[i + 1].since.micros()
  decreases (i, at - stretches[i].since.micros())

  claim calendar.count(at) == stretches[i].count(at, calendar.weekly)

  if at > stretches[i].since.micros() {
    stretch_counts(calendar, i, at - 1)
    pace_rises(stretches[i].pace, calendar.weekly, at - 1, at)
  } else if i > 0 {
    stretch_counts(calendar, i - 1, at)
  }
}

proof fn stretch_covers(calendar: Calendar, i: Int, at: Int) {
  require is_in_stretch(at, calendar.stretches, i)
  claim calendar.covers(at) == calendar.stretches[i].pace.covers(at, calendar.weekly)
}

// The last stretch never ends, and has no working time.
proof fn work_ends(calendar: Calendar) {
  spec last = calendar.stretches.size - 1

  claim every at: Moment {
    calendar.count(at.micros() + 1) <= calendar.stretches[last].worked
  } by {
    spec end = max(at.micros() + 1, calendar.stretches[last].since.micros())
    stretch_counts(calendar, last, end)
  }
}

// Up to `end`, this pace gives the hours' own answer.
spec fn Hours.go_at(self, pace: Pace, from: Int, end: Int) -> Bool {
  every local: LocalMicros {
    if from <= local < end {
      @cover_local(local) == match pace {
        :idle => false
        :busy => true
        :weekly(_) => @week.covers(local)
      }
    }
  }
}

proof fn calendar_is_ordered(calendar: Calendar) {
  claim every at: Moment {
    calendar.count(at.micros() + 1) == calendar.count(at.micros()) + Int(calendar.is_working(at))
  }

  claim every a: Moment {
    every b: Moment {
      if a < b {
        calendar.count(a.micros()) + Int(calendar.is_working(a)) <= calendar.count(b.micros())
      }
    }
  }
}

// A count that's between two stretches' is reached inside the first.
proof fn stretch_has(calendar: Calendar, i: Int, at: Int) {
  spec stretches = calendar.stretches
  spec weekly = calendar.weekly

  require 0 <= i < stretches.size - 1 and stretches[i].pace.covers(at, weekly)
  require stretches[i].worked <= stretches[i].count(at, weekly) < stretches[i + 1].worked

  claim is_in_stretch(at, stretches, i)
  claim calendar.covers(at) and calendar.count(at) == stretches[i].count(at, weekly)

  pace_rises(stretches[i].pace, weekly, at + 1, stretches[i].since.micros())
  pace_rises(stretches[i].pace, weekly, stretches[i + 1].since.micros(), at)
  stretch_counts(calendar, i, at)
}

proof fn first_stays_add_up<State: Key + Copy + Owned>(
  timeline: Timeline<State>,
  calendar: Calendar,
  count: Int,
) {
  require 0 <= count <= timeline.stays.size
  claim timeline.stays[..count].sum(stay => calendar.working_micros(stay.since, stay.end.moment()))
    == calendar.working_micros(timeline.stays[0].since, timeline.boundary(count))

  calendar_is_ordered(calendar)
  if count > 0 { first_stays_add_up(timeline, calendar, count - 1) }
}
