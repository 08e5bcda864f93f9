// Status changes, and the policy that turns one subject's changes into a single trail of moves.

part of dwell

// Says that a subject entered a state at a moment.
pub data Change<Subject: Key + Copy + Owned, State: Key + Copy + Owned> {
  subject: Subject,
  at: Moment,
  state: State,
  // The state that the subject came from, if your records have it.
  previous: State? = none,
}

// Neither field has a default, since the right choice depends on where the changes came from.
pub data Policy<State: Key + Copy + Owned> {
  simultaneous: Simultaneous<State>,
  contradictory: Contradictory,
}

// The order in which a subject's changes at one moment are applied. With `in_state_order`, states
// that the list leaves out go first, and any changes that still tie go in the order they're listed.
pub type Simultaneous<State: Key + Copy + Owned> =
  | in_list_order
  | in_reverse_list_order
  | in_state_order(List<State>)

// What to do with a change whose `previous` isn't the state that its subject is in.
pub type Contradictory = apply | skip

// Something odd about a change, which is given by its position in the list of changes.
pub data Anomaly<State: Key + Copy + Owned> { change: Size, reason: Reason<State> }

pub type Reason<State: Key + Copy + Owned> =
  // It's later than the closing time.
  | after_closing
  // The change at this position had just put the subject in the same state, at the same moment.
  | duplicate_of(Size)
  // The subject had been in that state since an earlier moment, so its stay goes on.
  | already_in_state
  // The change at this position moved the subject on at the same moment.
  | superseded_by(Size)
  // The subject was in this state, and not in the change's `previous`.
  | contradiction_applied(State)
  | contradiction_skipped(State)

// Sorts the positions of some changes into the order in which they're applied.
fn sort_for_applying<Subject: Key + Copy + Owned, State: Key + Copy + Owned>(
  edit positions: List<Size>,
  changes: [Change<Subject, State>],
  simultaneous: Simultaneous<State>,
) {
  proved require every position in positions { position < changes.size }
  claim is_permutation(positions, old positions)
  claim is_oldest_first(positions, changes)
  claim if (old positions).all_distinct(position => position) {
    every later in 0..positions.size {
      every earlier in 0..later {
        simultaneous.puts_first(positions[earlier], positions[later], changes)
      }
    }
  }

  positions.sort_by(position => {
    change = changes[position]
    (change.at, simultaneous.turn(position, change.state), position)
  })
}

// Of the changes at one moment, those with lower turns are applied first.
fn Simultaneous.turn(self, position: Size, state: State) -> Int {
  match self {
    :in_list_order => position
    :in_reverse_list_order => -position
    :in_state_order(states) => states.find(state) else -1
  }
}

spec fn is_oldest_first<Subject: Key + Copy + Owned, State: Key + Copy + Owned>(
  positions: [Size],
  changes: [Change<Subject, State>],
) -> Bool {
  (every position in positions { position < changes.size }) and every later in 0..positions.size {
    every earlier in 0..later {
      changes[positions[earlier]].at <= changes[positions[later]].at
    }
  }
}

// What has come of one subject's changes so far.
data Trail<State: Key + Copy + Owned> {
  moves: List<Move<State>> = [],
  // The last change that was applied. It isn't settled until its moment is over, since another
  // change at that moment may still supersede it.
  latest: Move<State>? = none,
  anomalies: List<Anomaly<State>> = [],
}

// Applies the subject's next change, which would make this move.
fn Trail.apply(edit self, take move: Move<State>, previous: State?, contradictory: Contradictory) {
  proved require @is_in_order() and if @latest is some(last) { last.at <= move.at }
  claim @is_in_order()
  claim @started() == ((old self).started() else old move.at)
  claim every kept in @moves { kept == old @latest or (old @moves).has(kept) }
  claim @accounts_for(old move.change)
  claim every change: Size {
    if (old self).accounts_for(change) { @accounts_for(change) }
  }

  claim @latest == old move or @latest == old @latest

  // The subject ends up in the new state, unless the policy skips the change.
  claim if contradictory is :skip
      and old @latest is some(last)
      and previous is some(state)
      and state != last.state {
    @moves == old @moves and @latest == old @latest
  } else {
    @latest is some(now) and now.state == old move.state
  }

  latest = @latest else {
    @latest = move
    return
  }

  // This comes first, or a record that was delivered twice would contradict its own first copy.
  if latest.at == move.at and latest.state == move.state {
    @list(move.change, :duplicate_of(latest.change))
    return
  }

  if previous is some(state) and state != latest.state {
    match contradictory {
      :apply => @list(move.change, :contradiction_applied(latest.state))
      :skip => {
        @list(move.change, :contradiction_skipped(latest.state))
        return
      }
    }
  }

  // A state that's left at the moment it's entered gets no stay.
  if latest.at == move.at { @list(latest.change, :superseded_by(move.change)) } else { @settle() }
  @latest = move
}

// Call this once no more changes can come at the latest one's moment.
fn Trail.settle(edit self) {
  move = @latest.take() else return
  if @moves.last() is some(last) and last.state == move.state {
    @list(move.change, :already_in_state)
  } else {
    @moves.push(move)
  }
}

fn Trail.list(edit self, change: Size, take reason: Reason<State>) {
  @anomalies.push(Anomaly { change, reason })
}

spec fn Trail.is_in_order(self) -> Bool {
  is_trail(@moves) and every move in @moves { @latest is some(latest) and move.at < latest.at }
}

spec fn Trail.started(self) -> Moment? { (@moves.first() else @latest)?.at }

spec fn Trail.accounts_for(self, change: Int) -> Bool {
  is_listed(@anomalies, change)
    or (@latest is some(latest) and latest.change == change)
    or any move in @moves { move.change == change }
}

spec fn is_listed<State: Key + Copy + Owned>(anomalies: [Anomaly<State>], change: Int) -> Bool {
  any anomaly in anomalies { anomaly.change == change }
}
