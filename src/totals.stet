// Stays added up by state.

part of dwell

// The totals for each state that this subject has stayed in.
pub fn Timeline.totals(self) -> Map<State, Totals> {
  claim @has_totals(result, :whole_history, :all_time)

  @totals_by(:whole_history, :all_time)
}

// The same stays as `totals()`, with only their working time.
pub fn Timeline.working_totals(self, calendar: Calendar) -> Map<State, Totals> {
  claim @has_totals(result, :whole_history, :working_time(calendar))

  @totals_by(:whole_history, :working_time(calendar))
}

// The totals for each state that any subject has stayed in.
pub fn History.totals(self) -> Map<State, Totals> {
  claim @has_totals(result, :whole_history, :all_time)

  @totals_by(:whole_history, :all_time)
}

// The same stays as `totals()`, with only their working time.
pub fn History.working_totals(self, calendar: Calendar) -> Map<State, Totals> {
  claim @has_totals(result, :whole_history, :working_time(calendar))

  @totals_by(:whole_history, :working_time(calendar))
}

fn Timeline.totals_by(self, scope: Scope, measure: Measure) -> Map<State, Totals> {
  claim @has_totals(result, scope, measure)

  var totals = Map<State, Totals>()
  add_stays(edit totals, @stays, scope, measure)
  totals
}

fn History.totals_by(self, scope: Scope, measure: Measure) -> Map<State, Totals> {
  claim @has_totals(result, scope, measure)

  var totals = Map<State, Totals>()
  for i in 0..@timelines.size {
    // The stays are those of the timelines so far.
    invariant every kind: Kind<State> {
      kind.stays_in(totals)
        == @timelines.values()[..i].sum(timeline => kind.count(timeline.stays, scope))
    }

    // The time is also that of the timelines so far.
    invariant every kind: Kind<State> {
      kind.micros_in(totals)
        == @timelines.values()[..i].sum(timeline => kind.micros(timeline.stays, scope, measure))
    }

    add_stays(edit totals, @timelines.value_at(i).stays, scope, measure)
  }

  totals
}

fn add_stays<State: Key + Copy + Owned>(
  edit totals: Map<State, Totals>,
  stays: [Stay<State>],
  scope: Scope,
  measure: Measure,
) {
  claim every kind: Kind<State> {
    kind.stays_in(totals) == kind.stays_in(old totals) + kind.count(stays, scope)
  }

  claim every kind: Kind<State> {
    kind.micros_in(totals) == kind.micros_in(old totals) + kind.micros(stays, scope, measure)
  }

  claim micros_in_all(totals) == micros_in_all(old totals) + scope.micros_of_all(stays, measure)
  claim totals.keys() == with_states((old totals).keys(), stays)

  for i, stay in stays {
    invariant micros_in_all(totals)
      == micros_in_all(old totals) + scope.micros_of_all(stays[..i], measure)
    invariant totals.keys() == with_states((old totals).keys(), stays[..i])
    invariant every kind: Kind<State> {
      kind.stays_in(totals) == kind.stays_in(old totals) + kind.count(stays[..i], scope)
    }

    invariant every kind: Kind<State> {
      kind.micros_in(totals) == kind.micros_in(old totals) + kind.micros(stays[..i], scope, measure)
    }

    // A stay that's out of scope still gives its state a place, so that periods line up.
    totals.get_or_insert(stay.state, Totals {}).add(stay, scope, measure)
  }
}

fn Totals.add<State: Key + Copy + Owned>(
  edit self,
  stay: Stay<State>,
  scope: Scope,
  measure: Measure,
) {
  (since, end) = scope.cut(stay) else return
  edit visits = if stay.is_return() { @returns } else { @first_visits }
  edit tally = if end is :finished(_) { visits.finished } else { visits.in_progress }
  tally = tally.plus(Tally { stays: 1, micros: measure.between(since, end.moment()).micros() })
}
