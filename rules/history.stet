// How a history's stays and anomalies have to match its changes, and the order in which subjects
// and states are reported, for claims to use.

part of dwell

spec fn has_started<Subject: Key + Copy + Owned, State: Key + Copy + Owned>(
  subject: Subject,
  changes: [Change<Subject, State>],
  closing: Moment,
) -> Bool {
  any change in changes { change.subject == subject and change.at <= closing }
}

// Each stay has the moment and the state of the change that it names, which is this subject's.
spec fn Timeline.comes_from<State: Key + Copy + Owned, Subject: Key + Copy + Owned>(
  self,
  changes: [Change<Subject, State>],
  subject: Subject,
) -> Bool {
  every stay in @stays {
    changes.get(stay.change) is some(change)
      and change.subject == subject
      and change.at == stay.since
      and change.state == stay.state
  }
}

spec fn Timeline.follows_policy<State: Key + Copy + Owned, Subject: Key + Copy + Owned>(
  self,
  input: Input<Subject, State>,
  subject: Subject,
) -> Bool {
  (every stay in @stays { input.starts_stay(stay.change) })
    and every position, change in input.changes {
      if change.subject == subject and input.starts_stay(position) { @has_stay_from(position) }
    }
}

spec fn Timeline.has_stay_from(self, change: Int) -> Bool {
  any stay in @stays { stay.change == change }
}

spec fn is_listed<State: Key + Copy + Owned>(anomalies: [Anomaly<State>], change: Int) -> Bool {
  any anomaly in anomalies { anomaly.change == change }
}

// Each subject once, in the order that these changes first name them.
spec fn subjects_in_order<Subject: Key + Copy + Owned, State: Key + Copy + Owned>(
  changes: [Change<Subject, State>],
) -> [Subject] {
  last = changes.last() else return []
  with_item(subjects_in_order(changes[..changes.size - 1]), last.subject)
}

spec fn with_item<T: Key + Copy + Owned>(seen: [T], item: T) -> [T] {
  if seen.has(item) { seen } else { seen + [item] }
}

// The states that were seen already, and then the others in the order that these stays first have
// them.
spec fn with_states<State: Key + Copy + Owned>(seen: [State], stays: [Stay<State>]) -> [State] {
  last = stays.last() else return seen
  with_item(with_states(seen, stays[..stays.size - 1]), last.state)
}

spec fn states_in_order<State: Key + Copy + Owned>(timelines: [Timeline<State>]) -> [State] {
  last = timelines.last() else return []
  with_states(states_in_order(timelines[..timelines.size - 1]), last.stays)
}
