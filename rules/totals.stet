// What README.md says that each tally holds, for the claims on totals to use.

part of dwell

spec fn Timeline.has_totals(
  self,
  totals: Map<State, Totals>,
  scope: Scope,
  measure: Measure,
) -> Bool {
  (every kind: Kind<State> { kind.stays_in(totals) == kind.count(@stays, scope) })
    and (every kind: Kind<State> {
      kind.micros_in(totals) == kind.micros(@stays, scope, measure)
    })
    and micros_in_all(totals) == scope.micros_of_all(@stays, measure)
    and totals.keys() == with_states([], @stays)
}

spec fn History.has_totals(
  self,
  totals: Map<State, Totals>,
  scope: Scope,
  measure: Measure,
) -> Bool {
  timelines = @timelines.values()
  (every kind: Kind<State> {
    kind.stays_in(totals) == timelines.sum(timeline => kind.count(timeline.stays, scope))
  })
    and (every kind: Kind<State> {
      kind.micros_in(totals)
        == timelines.sum(timeline => kind.micros(timeline.stays, scope, measure))
    })
    and totals.keys() == states_in_order(timelines)
}

// A kind of stay that has a tally of its own.
spec data Kind<State: Key + Copy + Owned> { state: State, is_return: Bool, is_finished: Bool }

spec fn Kind.has(self, stay: Stay<State>, scope: Scope) -> Bool {
  scope.has(stay)
    and stay.state == @state
    and (stay.visit > 1) == @is_return
    and scope.sees_finish(stay) == @is_finished
}

spec fn Kind.count(self, stays: [Stay<State>], scope: Scope) -> Int {
  stays.count(stay => @has(stay, scope))
}

spec fn Kind.micros(self, stays: [Stay<State>], scope: Scope, measure: Measure) -> Int {
  stays.sum(stay => if @has(stay, scope) {
    scope.micros(stay.since, stay.end.moment(), measure)
  } else {
    0
  })
}

spec fn Kind.tally(self, totals: Totals) -> Tally {
  visits = if @is_return { totals.returns } else { totals.first_visits }
  if @is_finished { visits.finished } else { visits.in_progress }
}

spec fn Kind.stays_in(self, totals: Map<State, Totals>) -> Int {
  if totals.get(@state) is some(found) { @tally(found).stays } else { 0 }
}

spec fn Kind.micros_in(self, totals: Map<State, Totals>) -> Int {
  if totals.get(@state) is some(found) { @tally(found).micros } else { 0 }
}

spec fn Totals.micros(self) -> Int {
  @first_visits.finished.micros
    + @first_visits.in_progress.micros
    + @returns.finished.micros
    + @returns.in_progress.micros
}

spec fn micros_in_all<State: Key + Copy + Owned>(totals: Map<State, Totals>) -> Int {
  totals.values().sum(by_state => by_state.micros())
}

spec fn micros_in_state<State: Key + Copy + Owned>(
  totals: Map<State, Totals>,
  state: State,
) -> Int {
  if totals.get(state) is some(found) { found.micros() } else { 0 }
}
