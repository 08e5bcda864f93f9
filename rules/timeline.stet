// Which state a subject is in at a moment, and how its visits are numbered, for claims to use.

part of dwell

// At the moment of a change, the subject is already in its new state.
pub spec fn Stay.covers(self, at: Moment) -> Bool {
  match @end {
    :finished(left) => @since <= at < left
    :in_progress(closing) => @since <= at <= closing
  }
}

pub spec fn Timeline.is_in(self, state: State, at: Moment) -> Bool {
  any stay in @stays { stay.state == state and stay.covers(at) }
}

// The subject was in this state just before this moment.
pub spec fn Timeline.was_in_until(self, state: State, at: Moment) -> Bool {
  any stay in @stays { stay.state == state and stay.since < at <= stay.end.moment() }
}

spec fn visits_are_numbered<State: Key + Copy + Owned>(stays: [Stay<State>]) -> Bool {
  every i, stay in stays {
    stay.visit == 1 + stays[..i].count(earlier => earlier.state == stay.state)
  }
}
