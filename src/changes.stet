// Status changes, and the policy for those that are simultaneous or contradictory.

part of dwell

// Says that a subject entered a state at a moment.
pub data Change<Subject: Key + Copy + Owned, State: Key + Copy + Owned> {
  subject: Subject,
  at: Moment,
  state: State,
  // The state that the subject came from, if your records have it.
  previous: State? = none,
}

// Neither field has a default, since the right choice depends on where the changes came from.
pub data Policy<State: Key + Copy + Owned> {
  simultaneous: Simultaneous<State>,
  contradictory: Contradictory,
}

// The order in which a subject's changes at one moment are applied. With `in_state_order`, states
// that the list leaves out go first, and any changes that still tie go in the order they're listed.
pub type Simultaneous<State: Key + Copy + Owned> =
  | in_list_order
  | in_reverse_list_order
  | in_state_order(List<State>)

// What to do with a change whose `previous` isn't the state that its subject is in.
pub type Contradictory = apply | skip

// Something odd about a change, which is given by its position in the list of changes.
pub data Anomaly<State: Key + Copy + Owned> { change: Size, reason: Reason<State> }

pub type Reason<State: Key + Copy + Owned> =
  // It's later than the closing time.
  | after_closing
  // The change at this position had just put the subject in the same state, at the same moment.
  | duplicate_of(Size)
  // The subject had been in that state since an earlier moment, so its stay goes on.
  | already_in_state
  // The change at this position moved the subject on at the same moment.
  | superseded_by(Size)
  // The subject was in this state, and not in the change's `previous`.
  | contradiction_applied(State)
  | contradiction_skipped(State)
  // It's the subject's first change, but it came from this state, which the history never saw.
  | start_missing(State)

// Sorts the positions of some changes into the order in which they're applied.
fn sort_for_applying<Subject: Key + Copy + Owned, State: Key + Copy + Owned>(
  edit positions: List<Size>,
  changes: [Change<Subject, State>],
  simultaneous: Simultaneous<State>,
  ranks: Map<State, Int>,
) {
  proved require simultaneous.has_ranks(ranks)
  proved require every position in positions { position < changes.size }
  claim is_permutation(positions, old positions)
  claim is_oldest_first(positions, changes)
  claim if (old positions).all_distinct(position => position) {
    every later in 0..positions.size {
      every earlier in 0..later {
        simultaneous.puts_first(positions[earlier], positions[later], changes)
      }
    }
  }

  positions.sort_by(position => {
    change = changes[position]
    (change.at, simultaneous.turn(position, change.state, ranks), position)
  })
}

// Of the changes at one moment, those with lower turns are applied first.
fn Simultaneous.turn(self, position: Size, state: State, ranks: Map<State, Int>) -> Int {
  match self {
    :in_list_order => position
    :in_reverse_list_order => -position
    :in_state_order(_) => ranks.get(state) else -1
  }
}

// Where `in_state_order` first names each state, so that its list isn't searched for every change.
fn Simultaneous.ranks(self) -> Map<State, Int> {
  claim @has_ranks(result)

  :in_state_order(states) = self else return Map()
  var ranks = Map<State, Int>()
  for rank, state in states {
    invariant every named: State { ranks.get(named) == states[..rank].find(named) }

    if not ranks.has(state) { ranks[state] = rank }
  }

  ranks
}
