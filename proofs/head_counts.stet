// Why counting entries and exits gives a head count.

part of dwell

// What one subject's stays add to a state's head count.
spec fn heads_in<State: Key + Copy + Owned>(stays: [Stay<State>], state: State, at: Moment) -> Int {
  if stays.any(stay => stay.state == state and stay.covers(at)) { 1 } else { 0 }
}

spec fn is_rising(moments: [Moment]) -> Bool {
  every later in 0..moments.size {
    every earlier in 0..later { moments[earlier] <= moments[later] }
  }
}

spec fn Traffic.is_sorted(self) -> Bool { is_rising(@entries) and is_rising(@exits) }

// How many subjects had entered by a moment, and not yet left.
spec fn Traffic.present(self, at: Moment) -> Int {
  @entries.count(moment => moment <= at) - @exits.count(moment => moment <= at)
}

spec fn present<State: Key + Copy + Owned>(
  by_state: Map<State, Traffic>,
  state: State,
  at: Moment,
) -> Int {
  if by_state.get(state) is some(traffic) { traffic.present(at) } else { 0 }
}
