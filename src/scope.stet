// Which part of a history a total covers.

part of dwell

// A period includes its start and not its end.
type Scope = whole_history | period(Moment, Moment)

// Either moment may be the late one, since a period can end before it starts.
fn Scope.between(start: Moment, end: Moment, closing: Moment) -> Scope fails AfterClosing {
  if start > closing { fail AfterClosing { at: start, closing } }
  if end > closing { fail AfterClosing { at: end, closing } }
  :period(start, end)
}

// When the part of a stay that's in scope begins and how it ends, or none if there's no such part.
fn Scope.cut<State: Key + Copy + Owned>(self, stay: Stay<State>) -> (Moment, End)? {
  claim (result is not none) == @has(stay)
  claim if result is some((_, cut_end)) { (cut_end is :finished(_)) == @sees_finish(stay) }

  :period(start, end) = self else return (stay.since, stay.end)
  since = max(stay.since, start)
  if since >= min(stay.end.moment(), end) { return none }

  // A stay that outlasts the period was still in progress at its end.
  (since, if stay.end.moment() > end { :in_progress(end) } else { stay.end })
}

// The rest is for claims to use.

// The stay and the period share some time. `counts_if_present` says what that means for a subject.
spec fn Scope.has<State: Key + Copy + Owned>(self, stay: Stay<State>) -> Bool {
  :period(start, end) = self else return true
  start < end and stay.since < stay.end.moment() and stay.since < end and start < stay.end.moment()
}

spec fn Scope.sees_finish<State: Key + Copy + Owned>(self, stay: Stay<State>) -> Bool {
  stay.end is :finished(left) and if self is :period(_, end) { left <= end }
}

// How much of the time from one moment up to another is in scope, and counts.
spec fn Scope.micros(self, from: Moment, to: Moment, measure: Measure) -> Int {
  match self {
    :whole_history => measure.micros(from, to)
    :period(start, end) => measure.micros(max(from, start), min(to, end))
  }
}

spec fn Scope.micros_of_all<State: Key + Copy + Owned>(
  self,
  stays: [Stay<State>],
  measure: Measure,
) -> Int {
  stays.sum(stay => @micros(stay.since, stay.end.moment(), measure))
}

// It holds the first of the two moments that's after the closing time.
spec fn AfterClosing.is_about(self, start: Moment, end: Moment, closing: Moment) -> Bool {
  @closing == closing and @at == if start > closing { start } else { end }
}
