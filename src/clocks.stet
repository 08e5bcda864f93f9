// Clocks that run only while a subject is in certain states.

part of dwell

// Use `Limit.of` for a Duration that comes from outside.
pub type Limit = Duration where it >= 0s

// A clock pauses in any other state, and carries on from where it was. It's never reset.
pub data StateClock<State: Key + Copy + Owned> { runs_in: List<State>, limit: Limit }

// What a clock shows at the closing time. `elapsed` keeps counting after the limit is reached.
pub data Reading { elapsed: Duration, status: ClockStatus }

pub type ClockStatus =
  // The first moment at which the clock showed its limit. For a limit of 0s, that's when it first
  // ran or, with a calendar, first ran in working time.
  | reached(Moment)
  // These two hold the time that's left before the limit.
  | running(Duration)
  | paused(Duration)

// What a clock with a calendar shows. `elapsed` and the time left are working time, but the status
// is `:running` whenever the subject is in one of the clock's states, even at night.
pub data WorkingReading {
  elapsed: Duration,
  status: ClockStatus,
  // When a running clock will reach its limit if the subject stays put. It's none for any other
  // status, or if the working time ends first.
  due: Moment?,
}

// For up to this many stays, searching a clock's states is quicker than making a Set of them.
const few_stays = 32

pub fn Timeline.read_clock(self, clock: StateClock<State>) -> Reading {
  claim clock.is_right(result, self, :all_time)

  @read_clock_by(clock, :all_time)
}

// Reads a clock that counts only working time, and whose limit is working time too.
pub fn Timeline.read_working_clock(
  self,
  clock: StateClock<State>,
  calendar: Calendar,
) -> WorkingReading {
  claim clock.is_right_with_due(result, self, calendar)

  @read_clock_by(clock, :working_time(calendar)).with_due(@closing, calendar)
}

fn Reading.with_due(self, closing: Moment, calendar: Calendar) -> WorkingReading {
  due = if @status is :running(left) { calendar.deadline(closing, left) } else { none }
  WorkingReading { elapsed: @elapsed, status: @status, due }
}

fn Timeline.read_clock_by(self, clock: StateClock<State>, measure: Measure) -> Reading {
  claim clock.is_right(result, self, measure)

  if @stays.size <= few_stays {
    return @run_clock(clock, measure, state => clock.runs_in.has(state))
  }

  states = Set.of(clock.runs_in)
  @run_clock(clock, measure, state => states.has(state))
}

fn Timeline.run_clock(
  self,
  clock: StateClock<State>,
  measure: Measure,
  runs_in: pure fn(State) -> Bool,
) -> Reading {
  proved require every state: State { runs_in(state) == clock.runs_in.has(state) }
  claim clock.is_right(result, self, measure)

  var elapsed = 0s, reached: Moment? = none
  for i, stay in @stays {
    invariant 0 <= elapsed.micros() <= @boundary(i).micros() - @started().micros()
    invariant every at: Moment {
      clock.micros_by(at, @stays[..i], measure) <= elapsed.micros()
    }

    invariant every at: Moment {
      if at >= @boundary(i) {
        clock.micros_by(at, @stays[..i], measure) == elapsed.micros()
      }
    }

    invariant if reached is some(at) {
      at <= @boundary(i) and clock.is_reached_at(at, @stays[..i], measure)
    } else {
      elapsed < clock.limit or (elapsed == 0s and clock.never_counts(@stays[..i], measure))
    }

    if not runs_in(stay.state) { continue }
    proof measure_rises(measure)
    left = clock.limit - elapsed
    length = measure.length(stay)
    if reached is none and length >= left { reached = measure.reached_in(stay, left) }
    elapsed += length
  }

  if reached is some(at) { return Reading { elapsed, status: :reached(at) } }
  left = clock.limit - elapsed
  is_running = runs_in(@current().state)
  Reading { elapsed, status: if is_running { :running(left) } else { :paused(left) } }
}

// Reads the clock of every subject that had started by the closing time.
pub fn History.read_clocks(self, clock: StateClock<State>) -> Map<Subject, Reading> {
  claim every subject, _ in result { @timelines.has(subject) }
  claim result.keys() == @timelines.keys()
  claim every subject, timeline in @timelines {
    result.get(subject) is some(reading) and clock.is_right(reading, timeline, :all_time)
  }

  states = Set.of(clock.runs_in)
  var readings = Map<Subject, Reading>()
  for subject, timeline in @timelines {
    invariant readings.keys() == @timelines.keys()[..@timelines.size - _rest.size()]

    readings[subject] = timeline.run_clock(clock, :all_time, state => states.has(state))
  }

  readings
}

// The same, for a clock that counts only working time.
pub fn History.read_working_clocks(
  self,
  clock: StateClock<State>,
  calendar: Calendar,
) -> Map<Subject, WorkingReading> {
  claim every subject, _ in result { @timelines.has(subject) }
  claim result.keys() == @timelines.keys()
  claim every subject, timeline in @timelines {
    result.get(subject) is some(reading) and clock.is_right_with_due(reading, timeline, calendar)
  }

  states = Set.of(clock.runs_in)
  var readings = Map<Subject, WorkingReading>()
  for subject, timeline in @timelines {
    invariant readings.keys() == @timelines.keys()[..@timelines.size - _rest.size()]

    reading = timeline.run_clock(clock, :working_time(calendar), state => states.has(state))
    readings[subject] = reading.with_due(@closing, calendar)
  }

  readings
}

spec fn StateClock.is_right(
  self,
  reading: Reading,
  timeline: Timeline<State>,
  measure: Measure,
) -> Bool {
  reading.elapsed.micros() == @micros_by(timeline.closing, timeline.stays, measure)
    and match reading.status {
      :reached(at) => at <= timeline.closing and @is_reached_at(at, timeline.stays, measure)
      :running(left) | :paused(left) => left.micros() == @limit.micros() - reading.elapsed.micros()
        and (left > 0s or (reading.elapsed == 0s and @never_counts(timeline.stays, measure)))
        and (reading.status is :running(_)) == @runs_in.has(timeline.current().state)
    }
}

spec fn StateClock.is_right_with_due(
  self,
  reading: WorkingReading,
  timeline: Timeline<State>,
  calendar: Calendar,
) -> Bool {
  opaque

  @is_right(
    Reading { elapsed: reading.elapsed, status: reading.status },
    timeline,
    :working_time(calendar),
  )
    and if reading.status is :running(left) {
      calendar.is_deadline(reading.due, timeline.closing, left)
    } else {
      reading.due is none
    }
}

// The clock shows its limit at this moment, and didn't before. Every clock shows zero until it
// counts, so that limit is reached when it first does.
spec fn StateClock.is_reached_at(self, at: Moment, stays: [Stay<State>], measure: Measure) -> Bool {
  @micros_by(at, stays, measure) == @limit.micros()
    and if @limit > 0s {
      every earlier: Moment {
        if earlier < at { @micros_by(earlier, stays, measure) < @limit.micros() }
      }
    } else {
      @counts(at, stays, measure) and every earlier: Moment {
        if earlier < at { not @counts(earlier, stays, measure) }
      }
    }
}

// The subject is in one of the clock's states at this moment, and the moment counts.
spec fn StateClock.counts(self, at: Moment, stays: [Stay<State>], measure: Measure) -> Bool {
  measure.counts(at) and any stay in stays { @runs_in.has(stay.state) and stay.covers(at) }
}

spec fn StateClock.never_counts(self, stays: [Stay<State>], measure: Measure) -> Bool {
  every at: Moment { not @counts(at, stays, measure) }
}

// How much of the time before a moment was spent in the clock's states, and counts.
spec fn StateClock.micros_by(self, at: Moment, stays: [Stay<State>], measure: Measure) -> Int {
  stays.sum(stay => if @runs_in.has(stay.state) { stay.micros_before(at, measure) } else { 0 })
}

spec fn Stay.micros_before(self, at: Moment, measure: Measure) -> Int {
  measure.micros(@since, min(at, @end.moment()))
}

// The moment at which the first `count` stays end.
spec fn Timeline.boundary(self, count: Int) -> Moment { @stays.get(count)?.since else @closing }
