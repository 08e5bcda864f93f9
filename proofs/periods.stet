// Why periods add up, and are filled by their stays.

part of dwell

// The time that a state's four tallies should hold together.
spec fn Scope.micros_of<State: Key + Copy + Owned>(
  self,
  state: State,
  stays: [Stay<State>],
  measure: Measure,
) -> Int {
  Kind { state, is_return: false, is_finished: true }.micros(stays, self, measure)
    + Kind { state, is_return: false, is_finished: false }.micros(stays, self, measure)
    + Kind { state, is_return: true, is_finished: true }.micros(stays, self, measure)
    + Kind { state, is_return: true, is_finished: false }.micros(stays, self, measure)
}

proof fn stays_split<State: Key + Copy + Owned>(
  stays: [Stay<State>],
  state: State,
  start: Moment,
  middle: Moment,
  end: Moment,
  measure: Measure,
) {
  require start <= middle <= end
  claim Scope.period(start, middle).micros_of(state, stays, measure)
      + Scope.period(middle, end).micros_of(state, stays, measure)
    == Scope.period(start, end).micros_of(state, stays, measure)

  measure_rises(measure)
  if stays.size > 0 {
    stays_split(stays[..stays.size - 1], state, start, middle, end, measure)
  }
}

spec fn Scope.micros_across<State: Key + Copy + Owned>(
  self,
  state: State,
  timelines: [Timeline<State>],
  measure: Measure,
) -> Int {
  Kind { state, is_return: false, is_finished: true }.micros_across(timelines, self, measure)
    + Kind { state, is_return: false, is_finished: false }.micros_across(timelines, self, measure)
    + Kind { state, is_return: true, is_finished: true }.micros_across(timelines, self, measure)
    + Kind { state, is_return: true, is_finished: false }.micros_across(timelines, self, measure)
}

spec fn Kind.micros_across(
  self,
  timelines: [Timeline<State>],
  scope: Scope,
  measure: Measure,
) -> Int {
  timelines.sum(timeline => @micros(timeline.stays, scope, measure))
}

proof fn timelines_split<State: Key + Copy + Owned>(
  timelines: [Timeline<State>],
  state: State,
  start: Moment,
  middle: Moment,
  end: Moment,
  measure: Measure,
) {
  require start <= middle <= end
  claim Scope.period(start, middle).micros_across(state, timelines, measure)
      + Scope.period(middle, end).micros_across(state, timelines, measure)
    == Scope.period(start, end).micros_across(state, timelines, measure)

  if timelines.last() is some(last) {
    timelines_split(timelines[..timelines.size - 1], state, start, middle, end, measure)
    stays_split(last.stays, state, start, middle, end, measure)
  }
}

proof fn first_stays_fill<State: Key + Copy + Owned>(
  timeline: Timeline<State>,
  start: Moment,
  end: Moment,
  measure: Measure,
  count: Int,
) {
  spec scope = Scope.period(start, end)

  require 0 <= count <= timeline.stays.size

  claim scope.micros_of_all(timeline.stays[..count], measure)
    == scope.micros(timeline.stays[0].since, timeline.boundary(count), measure)

  measure_rises(measure)
  if count > 0 { first_stays_fill(timeline, start, end, measure, count - 1) }
}
