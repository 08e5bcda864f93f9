// Clocks that run only while a subject is in certain states.

part of dwell

// Use `Limit.of` for a Duration that comes from outside.
pub type Limit = Duration where it >= 0s

// A clock pauses in any other state, and carries on from where it was. It's never reset.
pub data StateClock<State: Key + Copy + Owned> { runs_in: List<State>, limit: Limit }

// What a clock shows at the closing time. `elapsed` keeps counting after the limit is reached.
pub data Reading { elapsed: Duration, status: ClockStatus }

pub type ClockStatus =
  // The first moment at which the clock showed its limit. For a limit of 0s, that's when it first
  // ran or, with a calendar, first ran in working time.
  | reached(Moment)
  // These two hold the time that's left before the limit.
  | running(Duration)
  | paused(Duration)

// What a clock with a calendar shows. `elapsed` and the time left are working time, but the status
// is `:running` whenever the subject is in one of the clock's states, even at night.
pub data WorkingReading {
  elapsed: Duration,
  status: ClockStatus,
  // When a running clock will reach its limit if the subject stays put. It's none for any other
  // status, or if the working time ends first.
  due: Moment?,
}

// For up to this many stays, searching a clock's states is quicker than making a Set of them.
const few_stays = 32

pub fn Timeline.read_clock(self, clock: StateClock<State>) -> Reading {
  claim clock.is_right(result, self, :all_time)

  @read_clock_by(clock, :all_time)
}

// Reads a clock that counts only working time, and whose limit is working time too.
pub fn Timeline.read_working_clock(
  self,
  clock: StateClock<State>,
  calendar: Calendar,
) -> WorkingReading {
  claim clock.is_right_with_due(result, self, calendar)

  @read_clock_by(clock, :working_time(calendar)).with_due(@closing, calendar)
}

fn Reading.with_due(self, closing: Moment, calendar: Calendar) -> WorkingReading {
  due = if @status is :running(left) { calendar.deadline(closing, left) } else { none }
  WorkingReading { elapsed: @elapsed, status: @status, due }
}

fn Timeline.read_clock_by(self, clock: StateClock<State>, measure: Measure) -> Reading {
  claim clock.is_right(result, self, measure)

  if @stays.size <= few_stays {
    return @run_clock(clock, measure, state => clock.runs_in.has(state))
  }

  states = Set.of(clock.runs_in)
  @run_clock(clock, measure, state => states.has(state))
}

fn Timeline.run_clock(
  self,
  clock: StateClock<State>,
  measure: Measure,
  runs_in: pure fn(State) -> Bool,
) -> Reading {
  proved require every state: State { runs_in(state) == clock.runs_in.has(state) }
  claim clock.is_right(result, self, measure)

  var elapsed = 0s, reached: Moment? = none
  for i, stay in @stays {
    invariant 0 <= elapsed.micros() <= @boundary(i).micros() - @started().micros()
    invariant every at: Moment {
      clock.micros_by(at, @stays[..i], measure) <= elapsed.micros()
    }

    invariant every at: Moment {
      if at >= @boundary(i) {
        clock.micros_by(at, @stays[..i], measure) == elapsed.micros()
      }
    }

    invariant if reached is some(at) {
      at <= @boundary(i) and clock.is_reached_at(at, @stays[..i], measure)
    } else {
      elapsed < clock.limit or (elapsed == 0s and clock.never_counts(@stays[..i], measure))
    }

    if not runs_in(stay.state) { continue }
    proof measure_rises(measure)
    left = clock.limit - elapsed
    length = measure.length(stay)
    if reached is none and length >= left { reached = measure.reached_in(stay, left) }
    elapsed += length
  }

  if reached is some(at) { return Reading { elapsed, status: :reached(at) } }
  left = clock.limit - elapsed
  is_running = runs_in(@current().state)
  Reading { elapsed, status: if is_running { :running(left) } else { :paused(left) } }
}

// Reads the clock of every subject that had started by the closing time.
pub fn History.read_clocks(self, clock: StateClock<State>) -> Map<Subject, Reading> {
  claim result.keys() == @timelines.keys()
  claim every subject, timeline in @timelines {
    result.get(subject) is some(reading) and clock.is_right(reading, timeline, :all_time)
  }

  @read_clocks_by(clock, :all_time, reading => reading)
}

// The same, for a clock that counts only working time.
pub fn History.read_working_clocks(
  self,
  clock: StateClock<State>,
  calendar: Calendar,
) -> Map<Subject, WorkingReading> {
  claim result.keys() == @timelines.keys()
  claim every subject, timeline in @timelines {
    result.get(subject) is some(reading) and clock.is_right_with_due(reading, timeline, calendar)
  }

  @read_clocks_by(clock, :working_time(calendar), reading => reading.with_due(@closing, calendar))
}

// Each reading goes through `finish` as it's made, so that adding due moments takes no second Map.
fn History.read_clocks_by<Subject: Key + Copy + Owned, State: Key + Copy + Owned, Answer: Owned>(
  self,
  clock: StateClock<State>,
  measure: Measure,
  finish: pure fn(Reading) -> Answer,
) -> Map<Subject, Answer> {
  claim result.keys() == @timelines.keys()
  claim every subject, timeline in @timelines {
    result.get(subject) is some(answer) and any reading: Reading {
      clock.is_right(reading, timeline, measure) and identical(answer, finish(reading))
    }
  }

  states = Set.of(clock.runs_in)
  var answers = Map<Subject, Answer>()
  for subject, timeline in @timelines {
    invariant answers.keys() == @timelines.keys()[..@timelines.size - _rest.size()]
    invariant every done, answer in answers {
      @timelines.has(done) and any reading: Reading {
        clock.is_right(reading, @timelines[done], measure) and identical(answer, finish(reading))
      }
    }

    reading = timeline.run_clock(clock, measure, state => states.has(state))
    answers[subject] = finish(reading)
  }

  answers
}
