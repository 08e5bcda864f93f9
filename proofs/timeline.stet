// How a timeline's stays line up with its moves, and with one another.

part of dwell

// Each move is later than those before it, and changes the state.
spec fn is_trail<State: Key + Copy + Owned>(moves: [Move<State>]) -> Bool {
  (every later in 0..moves.size {
    every earlier in 0..later { moves[earlier].at < moves[later].at }
  }) and every i in 1..moves.size { moves[i - 1].state != moves[i].state }
}

spec fn Stay.is_started_by(self, move: Move<State>) -> Bool {
  @since == move.at and @state == move.state and @change == move.change
}

// The moment at which the first `count` stays end.
spec fn Timeline.boundary(self, count: Int) -> Moment { @stays.get(count)?.since else @closing }
