// What README.md says of a period, for the claims on totals to use.

part of dwell

// The stay and the period share some time. `counts_if_present` says what that means for a subject.
spec fn Scope.has<State: Key + Copy + Owned>(self, stay: Stay<State>) -> Bool {
  :period(start, end) = self else return true
  start < end and stay.since < stay.end.moment() and stay.since < end and start < stay.end.moment()
}

spec fn Scope.sees_finish<State: Key + Copy + Owned>(self, stay: Stay<State>) -> Bool {
  stay.end is :finished(left) and if self is :period(_, end) { left <= end }
}

// How much of the time from one moment up to another is in scope, and counts.
spec fn Scope.micros(self, from: Moment, to: Moment, measure: Measure) -> Int {
  match self {
    :whole_history => measure.micros(from, to)
    :period(start, end) => measure.micros(max(from, start), min(to, end))
  }
}

spec fn Scope.micros_of_all<State: Key + Copy + Owned>(
  self,
  stays: [Stay<State>],
  measure: Measure,
) -> Int {
  stays.sum(stay => @micros(stay.since, stay.end.moment(), measure))
}

// It holds the first of the two moments that's after the closing time.
spec fn AfterClosing.is_about(self, start: Moment, end: Moment, closing: Moment) -> Bool {
  @closing == closing and @at == if start > closing { start } else { end }
}
