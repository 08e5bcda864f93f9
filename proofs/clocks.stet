// Why a due moment comes true.

part of dwell

// The subject has no change between the two closing times.
spec fn Input.is_quiet_until(self, later: Moment, subject: Subject) -> Bool {
  @closing <= later and every change in @changes {
    not (change.subject == subject and @closing < change.at <= later)
  }
}

proof fn same_turns<Subject: Key + Copy + Owned, State: Key + Copy + Owned>(
  input: Input<Subject, State>,
  later: Moment,
  subject: Subject,
  change: Int,
) {
  spec other = Input { ..input, closing: later }

  require input.is_quiet_until(later, subject)
  require 0 <= change < input.changes.size and input.changes[change].subject == subject
  decreases input.turn(change)

  claim other.applied_before(change) == input.applied_before(change)
  claim other.is_applied(change) == input.is_applied(change)
  claim other.state_before(change) == input.state_before(change)

  prove every a in 0..input.changes.size {
    other.is_just_before(a, change) == input.is_just_before(a, change)
  }

  prove other.just_before(change) == input.just_before(change)

  if input.just_before(change) is some(before) { same_turns(input, later, subject, before) }
  if input.applied_before(change) is some(before) { same_turns(input, later, subject, before) }
}

proof fn same_starts<Subject: Key + Copy + Owned, State: Key + Copy + Owned>(
  input: Input<Subject, State>,
  later: Moment,
  subject: Subject,
  change: Int,
) {
  spec other = Input { ..input, closing: later }

  require input.is_quiet_until(later, subject)
  require 0 <= change < input.changes.size and input.changes[change].subject == subject

  claim other.starts_stay(change) == input.starts_stay(change)

  same_turns(input, later, subject, change)
  prove every next in 0..input.changes.size {
    if input.goes_before(change, next) { other.is_applied(next) == input.is_applied(next) }
  } by {
    same_turns(input, later, subject, next)
  }
}

// Each stay here has one in the other timeline with the same start and state.
spec fn Timeline.starts_are_in(self, other: Timeline<State>) -> Bool {
  every stay in @stays {
    any twin in other.stays { twin.since == stay.since and twin.state == stay.state }
  }
}

spec fn Timeline.has_same_starts(self, other: Timeline<State>, count: Int) -> Bool {
  0 <= count <= min(@stays.size, other.stays.size) and every i in 0..count {
    @stays[i].since == other.stays[i].since and @stays[i].state == other.stays[i].state
  }
}

proof fn same_stays<Subject: Key + Copy + Owned, State: Key + Copy + Owned>(
  input: Input<Subject, State>,
  later: Moment,
  subject: Subject,
  early: Timeline<State>,
  late: Timeline<State>,
) {
  spec other = Input { ..input, closing: later }

  require input.is_quiet_until(later, subject)
  require early.comes_from(input.changes, subject), early.follows_policy(input, subject)
  require late.comes_from(input.changes, subject), late.follows_policy(other, subject)

  claim early.stays.size == late.stays.size and early.has_same_starts(late, early.stays.size)

  prove every position, change in input.changes {
    if change.subject == subject { other.starts_stay(position) == input.starts_stay(position) }
  } by {
    same_starts(input, later, subject, position)
  }

  starts_line_up(early, late, early.stays.size)
}

proof fn starts_line_up<State: Key + Copy + Owned>(
  a: Timeline<State>,
  b: Timeline<State>,
  count: Int,
) {
  require a.starts_are_in(b), b.starts_are_in(a), 0 <= count <= a.stays.size
  claim a.has_same_starts(b, count)

  if count > 0 {
    starts_line_up(a, b, count - 1)
    stay = a.stays[count - 1]
    prove any j in count - 1..b.stays.size {
      b.stays[j].since == stay.since and b.stays[j].state == stay.state
    }

    prove any j in count - 1..a.stays.size { a.stays[j].since == b.stays[count - 1].since }
  }
}

// A later closing time only adds to the last stay.
proof fn clock_runs_on<State: Key + Copy + Owned>(
  clock: StateClock<State>,
  calendar: Calendar,
  early: Timeline<State>,
  late: Timeline<State>,
  at: Moment,
) {
  spec measure = Measure.working_time(calendar)

  require early.stays.size == late.stays.size and early.has_same_starts(late, early.stays.size)
  require early.closing <= late.closing
    and at <= late.closing
    and clock.runs_in.has(early.current().state)

  claim clock.micros_by(at, late.stays, measure)
    == clock.micros_by(min(at, early.closing), early.stays, measure)
      + calendar.working_micros(early.closing, at)
  claim clock.micros_by(min(at, early.closing), early.stays, measure)
    <= clock.micros_by(early.closing, early.stays, measure)
  claim if at >= early.closing {
    clock.counts(at, late.stays, measure) == calendar.is_working(at)
  }

  claim if at < early.closing and clock.counts(at, late.stays, measure) {
    clock.counts(at, early.stays, measure)
  }

  calendar_is_ordered(calendar)
  last = early.stays.size - 1
  prove every i in 0..last {
    early.stays[i].end == late.stays[i].end and early.stays[i].end.moment() <= early.closing
  }

  prove every i in 0..=last {
    clock.micros_by(at, late.stays[..i], measure)
      == clock.micros_by(min(at, early.closing), early.stays[..i], measure)
  }

  prove late.stays[..last] + [late.stays[last]] == late.stays
  prove if at >= early.closing { late.stays[last].covers(at) }
}

proof fn reached_when_due<State: Key + Copy + Owned>(
  clock: StateClock<State>,
  calendar: Calendar,
  early: Timeline<State>,
  late: Timeline<State>,
  before: WorkingReading,
  after: WorkingReading,
) {
  require early.stays.size == late.stays.size and early.has_same_starts(late, early.stays.size)
  require clock.is_right_with_due(before, early, calendar), before.due == late.closing
  require clock.is_right_with_due(after, late, calendar)
  claim after.status == :reached(late.closing)

  unfold clock.is_right_with_due(before, early, calendar)
  unfold clock.is_right_with_due(after, late, calendar)
  clock_runs_on(clock, calendar, early, late, late.closing)
  if after.status is :reached(at) { clock_runs_on(clock, calendar, early, late, at) }
}
