// Stays added up by state.

part of dwell

// The time from the first Moment to the last.
const longest_stay_micros = 1 << 60

// A number of stays, and the time spent in them.
pub type Tally {
  pub readonly stays: Size = 0,
  // This isn't a Duration, which silently stops at about 36,000 years. A million parcels pass that
  // two weeks after they're delivered.
  pub readonly micros: i128 = 0,
}
  claim 0 <= @micros <= @stays * longest_stay_micros

// The time in all, or none if it's too long for a Duration.
pub fn Tally.time(self) -> Duration? {
  claim if result is some(time) { time.micros() == @micros } else { @micros > 1 << 60 }

  Duration.checked_from_micros(try Int.of(@micros))
}

pub fn Tally.hours(self) -> F64 { F64(@micros) / F64(1h.micros()) }

// The mean time of a stay, rounded down to a microsecond, or none if there are no stays.
pub fn Tally.mean(self) -> Duration? {
  claim (result is none) == (@stays == 0)
  claim if result is some(mean) {
    mean.micros() * @stays <= @micros < (mean.micros() + 1) * @stays
  }

  if @stays == 0 { none } else { Int(@micros / @stays) * 1us }
}

pub fn Tally.plus(self, other: Tally) -> Tally {
  claim result.stays == @stays + other.stays and result.micros == @micros + other.micros

  stays = Size.of(@stays + other.stays) else panic("there are more stays than memory could hold")
  Tally { stays, micros: @micros + other.micros }
}

// Stays in progress are kept apart, since their lengths aren't known yet.
pub data Visits { finished: Tally = Tally {}, in_progress: Tally = Tally {} }

pub fn Visits.all(self) -> Tally {
  claim result.stays == @finished.stays + @in_progress.stays
  claim result.micros == @finished.micros + @in_progress.micros

  @finished.plus(@in_progress)
}

// The stays in one state.
pub data Totals { first_visits: Visits = Visits {}, returns: Visits = Visits {} }

pub fn Totals.all(self) -> Tally {
  spec parts = [
    @first_visits.finished,
    @first_visits.in_progress,
    @returns.finished,
    @returns.in_progress,
  ]

  claim result.stays == parts.sum(tally => tally.stays)
  claim result.micros == parts.sum(tally => tally.micros)

  @first_visits.all().plus(@returns.all())
}

// The totals for each state that this subject has stayed in.
pub fn Timeline.totals(self) -> Map<State, Totals> {
  claim @has_totals(result, :whole_history, :all_time)

  @totals_by(:whole_history, :all_time)
}

// The same stays as `totals()`, with only their working time.
pub fn Timeline.working_totals(self, calendar: Calendar) -> Map<State, Totals> {
  claim @has_totals(result, :whole_history, :working_time(calendar))

  @totals_by(:whole_history, :working_time(calendar))
}

// The same states as `totals()`, with each stay cut to the period from `start` up to `end`.
pub fn Timeline.totals_between(self, start: Moment, end: Moment) -> Map<State, Totals>
    fails AfterClosing {
  claim fails == (start > @closing or end > @closing)
  claim if fails AfterClosing(late) { late.is_about(start, end, @closing) }
  claim if succeeds { @has_totals(result, :period(start, end), :all_time) }

  @totals_by(Scope.between(start, end, @closing), :all_time)
}

// The same stays as `totals_between(start, end)`, with only their working time.
pub fn Timeline.working_totals_between(
  self,
  start: Moment,
  end: Moment,
  calendar: Calendar,
) -> Map<State, Totals> fails AfterClosing {
  claim fails == (start > @closing or end > @closing)
  claim if fails AfterClosing(late) { late.is_about(start, end, @closing) }
  claim if succeeds {
    @has_totals(result, :period(start, end), :working_time(calendar))
  }

  @totals_by(Scope.between(start, end, @closing), :working_time(calendar))
}

fn Timeline.totals_by(self, scope: Scope, measure: Measure) -> Map<State, Totals> {
  claim @has_totals(result, scope, measure)

  var totals = Map<State, Totals>()
  add_stays(edit totals, @stays, scope, measure)
  totals
}

spec fn Timeline.has_totals(
  self,
  totals: Map<State, Totals>,
  scope: Scope,
  measure: Measure,
) -> Bool {
  (every kind: Kind<State> { kind.stays_in(totals) == kind.count(@stays, scope) })
    and (every kind: Kind<State> {
      kind.micros_in(totals) == kind.micros(@stays, scope, measure)
    })
    and micros_in_all(totals) == scope.micros_of_all(@stays, measure)
    and totals.keys() == with_states([], @stays)
}

// The totals for each state that any subject has stayed in.
pub fn History.totals(self) -> Map<State, Totals> {
  claim @has_totals(result, :whole_history, :all_time)

  @totals_by(:whole_history, :all_time)
}

// The same stays as `totals()`, with only their working time.
pub fn History.working_totals(self, calendar: Calendar) -> Map<State, Totals> {
  claim @has_totals(result, :whole_history, :working_time(calendar))

  @totals_by(:whole_history, :working_time(calendar))
}

// The same states as `totals()`, with each stay cut to the period from `start` up to `end`.
pub fn History.totals_between(self, start: Moment, end: Moment) -> Map<State, Totals>
    fails AfterClosing {
  claim fails == (start > @closing or end > @closing)
  claim if fails AfterClosing(late) { late.is_about(start, end, @closing) }
  claim if succeeds { @has_totals(result, :period(start, end), :all_time) }

  @totals_by(Scope.between(start, end, @closing), :all_time)
}

// The same stays as `totals_between(start, end)`, with only their working time.
pub fn History.working_totals_between(
  self,
  start: Moment,
  end: Moment,
  calendar: Calendar,
) -> Map<State, Totals> fails AfterClosing {
  claim fails == (start > @closing or end > @closing)
  claim if fails AfterClosing(late) { late.is_about(start, end, @closing) }
  claim if succeeds {
    @has_totals(result, :period(start, end), :working_time(calendar))
  }

  @totals_by(Scope.between(start, end, @closing), :working_time(calendar))
}

fn History.totals_by(self, scope: Scope, measure: Measure) -> Map<State, Totals> {
  claim @has_totals(result, scope, measure)

  var totals = Map<State, Totals>()
  for i in 0..@timelines.size {
    // The stays are those of the timelines so far.
    invariant every kind: Kind<State> {
      kind.stays_in(totals)
        == @timelines.values()[..i].sum(timeline => kind.count(timeline.stays, scope))
    }

    // The time is also that of the timelines so far.
    invariant every kind: Kind<State> {
      kind.micros_in(totals)
        == @timelines.values()[..i].sum(timeline => kind.micros(timeline.stays, scope, measure))
    }

    add_stays(edit totals, @timelines.value_at(i).stays, scope, measure)
  }

  totals
}

spec fn History.has_totals(
  self,
  totals: Map<State, Totals>,
  scope: Scope,
  measure: Measure,
) -> Bool {
  timelines = @timelines.values()
  (every kind: Kind<State> {
    kind.stays_in(totals) == timelines.sum(timeline => kind.count(timeline.stays, scope))
  })
    and (every kind: Kind<State> {
      kind.micros_in(totals)
        == timelines.sum(timeline => kind.micros(timeline.stays, scope, measure))
    })
    and totals.keys() == states_in_order(timelines)
}

fn add_stays<State: Key + Copy + Owned>(
  edit totals: Map<State, Totals>,
  stays: [Stay<State>],
  scope: Scope,
  measure: Measure,
) {
  claim every kind: Kind<State> {
    kind.stays_in(totals) == kind.stays_in(old totals) + kind.count(stays, scope)
  }

  claim every kind: Kind<State> {
    kind.micros_in(totals) == kind.micros_in(old totals) + kind.micros(stays, scope, measure)
  }

  claim micros_in_all(totals) == micros_in_all(old totals) + scope.micros_of_all(stays, measure)
  claim totals.keys() == with_states((old totals).keys(), stays)

  for i, stay in stays {
    invariant micros_in_all(totals)
      == micros_in_all(old totals) + scope.micros_of_all(stays[..i], measure)
    invariant totals.keys() == with_states((old totals).keys(), stays[..i])
    invariant every kind: Kind<State> {
      kind.stays_in(totals) == kind.stays_in(old totals) + kind.count(stays[..i], scope)
    }

    invariant every kind: Kind<State> {
      kind.micros_in(totals) == kind.micros_in(old totals) + kind.micros(stays[..i], scope, measure)
    }

    // A stay that's out of scope still gives its state a place, so that periods line up.
    totals.get_or_insert(stay.state, Totals {}).add(stay, scope, measure)
  }
}

fn Totals.add<State: Key + Copy + Owned>(
  edit self,
  stay: Stay<State>,
  scope: Scope,
  measure: Measure,
) {
  (since, end) = scope.cut(stay) else return
  edit visits = if stay.is_return() { @returns } else { @first_visits }
  edit tally = if end is :finished(_) { visits.finished } else { visits.in_progress }
  tally = tally.plus(Tally { stays: 1, micros: measure.between(since, end.moment()).micros() })
}

// The claims above are about each kind of stay that has a tally of its own.
spec data Kind<State: Key + Copy + Owned> { state: State, is_return: Bool, is_finished: Bool }

spec fn Kind.has(self, stay: Stay<State>, scope: Scope) -> Bool {
  scope.has(stay)
    and stay.state == @state
    and (stay.visit > 1) == @is_return
    and scope.sees_finish(stay) == @is_finished
}

spec fn Kind.count(self, stays: [Stay<State>], scope: Scope) -> Int {
  stays.count(stay => @has(stay, scope))
}

spec fn Kind.micros(self, stays: [Stay<State>], scope: Scope, measure: Measure) -> Int {
  stays.sum(stay => if @has(stay, scope) {
    scope.micros(stay.since, stay.end.moment(), measure)
  } else {
    0
  })
}

spec fn Kind.tally(self, totals: Totals) -> Tally {
  visits = if @is_return { totals.returns } else { totals.first_visits }
  if @is_finished { visits.finished } else { visits.in_progress }
}

spec fn Kind.stays_in(self, totals: Map<State, Totals>) -> Int {
  if totals.get(@state) is some(found) { @tally(found).stays } else { 0 }
}

spec fn Kind.micros_in(self, totals: Map<State, Totals>) -> Int {
  if totals.get(@state) is some(found) { @tally(found).micros } else { 0 }
}

spec fn Totals.micros(self) -> Int {
  @first_visits.finished.micros
    + @first_visits.in_progress.micros
    + @returns.finished.micros
    + @returns.in_progress.micros
}

spec fn micros_in_all<State: Key + Copy + Owned>(totals: Map<State, Totals>) -> Int {
  totals.values().sum(by_state => by_state.micros())
}
