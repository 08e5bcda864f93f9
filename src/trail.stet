// Applies one subject's changes in turn, to make a single trail of moves.

part of dwell

// What has come of one subject's changes so far.
data Trail<State: Key + Copy + Owned> {
  moves: List<Move<State>> = [],
  // The last change that was applied. It isn't settled until its moment is over, since another
  // change at that moment may still supersede it.
  latest: Move<State>? = none,
  anomalies: List<Anomaly<State>> = [],
}

// Applies the changes at these positions, which are all one subject's.
fn follow<Subject: Key + Copy + Owned, State: Key + Copy + Owned>(
  subject: ProofOnly<Subject>,
  positions: [Size],
  changes: [Change<Subject, State>],
  closing: Moment,
  policy: Policy<State>,
  ranks: Map<State, Int>,
) -> Trail<State> {
  spec input = Input { changes, closing, policy }

  proved require input.is_group(positions, subject) and policy.simultaneous.has_ranks(ranks)
  claim every move in result.moves { input.starts_stay(move.change) }
  claim every position in positions {
    if input.starts_stay(position) { result.has_move(position) }
  }

  claim every anomaly: Anomaly<State> {
    result.anomalies.count_of(anomaly)
      == Int(input.is_true(anomaly) and changes[anomaly.change].subject == subject)
  }

  claim is_trail(result.moves)
  claim result.moves.is_empty() != has_started(subject, changes, closing)
  claim every position in positions {
    if changes[position].at <= closing {
      result.moves.size > 0 and result.moves[0].at <= changes[position].at
    }
  }

  claim every move in result.moves {
    move.at <= closing and positions.has(move.change) and move.is_in(changes)
  }

  var ordered = copy positions, trail = Trail<State> {}
  sort_for_applying(edit ordered, changes, policy.simultaneous, ranks)
  prove input.is_group(ordered, subject) and input.is_in_turn_order(ordered)
  proof if ordered.size > 0 { neighbors_in_turn(input, ordered, subject, 0) }
  for done, position in ordered {
    invariant every move in trail.moves {
      move.at <= closing and ordered[..done].has(move.change) and move.is_in(changes)
    }

    invariant if trail.latest is some(move) {
      move.at <= closing and ordered[..done].has(move.change) and move.is_in(changes)
    }

    invariant trail.is_in_order() and trail.has_right_moves(input)
    invariant if done < ordered.size { trail.latest?.change == input.applied_before(ordered[done]) }
    invariant every i in 0..done {
      if input.is_applied(ordered[i]) {
        trail.latest is some(latest)
          and (ordered[i] == latest.change or input.goes_before(ordered[i], latest.change))
      }
    }

    invariant every anomaly: Anomaly<State> {
      trail.anomalies.count_of(anomaly) == Int(
        input.is_true(anomaly)
          and ordered[..done].has(anomaly.change)
          and not trail.is_pending(anomaly)
      )
    }

    invariant if done > 0 and changes[ordered[0]].at <= closing {
      trail.started() == changes[ordered[0]].at
    }

    proof if done + 1 < ordered.size { neighbors_in_turn(input, ordered, subject, done + 1) }
    trail.take_turn(position, changes, closing, policy)
  }

  prove if trail.latest is some(latest) { input.wins(latest.change) }
  trail.settle()
  trail
}

// Applies the subject's next change, unless it's after the closing time.
fn Trail.take_turn<State: Key + Copy + Owned, Subject: Key + Copy + Owned>(
  edit self,
  position: Size,
  changes: [Change<Subject, State>],
  closing: Moment,
  policy: Policy<State>,
) {
  spec input = Input { changes, closing, policy }

  proved require position < changes.size and @is_in_order() and @has_right_moves(input)
  proved require @latest?.change == input.applied_before(position)
  claim @is_in_order() and @has_right_moves(input)
  claim @latest?.change == if input.is_applied(position) { position } else { (old @latest)?.change }
  claim every anomaly: Anomaly<State> {
    @anomalies.count_of(anomaly)
      == (old @anomalies).count_of(anomaly) + Int(
        input.is_true(anomaly)
          and if anomaly.is_known_later() {
            input.is_applied(position) and (old self).is_pending(anomaly)
          } else {
            anomaly.change == position
          }
      )
  } by {
    cases anomaly.reason
  }

  proof if @latest is some(latest) and input.is_applied(position) {
    next_decides(input, latest.change, position)
  }

  change = changes[position]
  if change.at > closing {
    @list(position, :after_closing)
  } else {
    move = Move { at: change.at, state: change.state, change: position }
    @apply(move, change.previous, policy.contradictory)
  }
}

// Applies the subject's next change, which would make this move.
fn Trail.apply(edit self, take move: Move<State>, previous: State?, contradictory: Contradictory) {
  proved require @is_in_order() and if @latest is some(last) { last.at <= move.at }
  claim @is_in_order()
  claim @started() == ((old self).started() else old move.at)
  claim every kept in @moves { kept == old @latest or (old @moves).has(kept) }
  claim @latest == old move or @latest == old @latest

  // The subject ends up in the new state, unless the policy skips the change.
  claim if contradictory is :skip
      and old @latest is some(last)
      and previous is some(state)
      and state != last.state {
    @moves == old @moves and @latest == old @latest
  } else {
    @latest is some(now) and now.state == old move.state
  }

  latest = @latest else {
    // A first change has nothing to contradict, so it's always applied.
    if previous is some(state) { @list(move.change, :start_missing(state)) }
    @latest = move
    return
  }

  // This comes first, or a record that was delivered twice would contradict its own first copy.
  if latest.at == move.at and latest.state == move.state {
    @list(move.change, :duplicate_of(latest.change))
    return
  }

  if previous is some(state) and state != latest.state {
    match contradictory {
      :apply => @list(move.change, :contradiction_applied(latest.state))
      :skip => {
        @list(move.change, :contradiction_skipped(latest.state))
        return
      }
    }
  }

  // A state that's left at the moment it's entered gets no stay.
  if latest.at == move.at { @list(latest.change, :superseded_by(move.change)) } else { @settle() }
  @latest = move
}

// Call this once no more changes can come at the latest one's moment.
fn Trail.settle(edit self) {
  move = @latest.take() else return
  if @moves.last() is some(last) and last.state == move.state {
    @list(move.change, :already_in_state)
  } else {
    @moves.push(move)
  }
}

fn Trail.list(edit self, change: Size, take reason: Reason<State>) {
  @anomalies.push(Anomaly { change, reason })
}
