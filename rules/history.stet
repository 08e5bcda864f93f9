// The order in which subjects and states are reported, for claims to use.

part of dwell

// Each subject once, in the order that these changes first name them.
spec fn subjects_in_order<Subject: Key + Copy + Owned, State: Key + Copy + Owned>(
  changes: [Change<Subject, State>],
) -> [Subject] {
  last = changes.last() else return []
  with_item(subjects_in_order(changes[..changes.size - 1]), last.subject)
}

spec fn with_item<T: Key + Copy + Owned>(seen: [T], item: T) -> [T] {
  if seen.has(item) { seen } else { seen + [item] }
}

// The states that were seen already, and then the others in the order that these stays first have
// them.
spec fn with_states<State: Key + Copy + Owned>(seen: [State], stays: [Stay<State>]) -> [State] {
  last = stays.last() else return seen
  with_item(with_states(seen, stays[..stays.size - 1]), last.state)
}

spec fn states_in_order<State: Key + Copy + Owned>(timelines: [Timeline<State>]) -> [State] {
  last = timelines.last() else return []
  with_states(states_in_order(timelines[..timelines.size - 1]), last.stays)
}
