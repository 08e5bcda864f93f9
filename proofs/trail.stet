// Why applying a subject's changes in turn does what rules/changes.stet says.

part of dwell

// These are all of the subject's changes, each once.
spec fn Input.is_group(self, positions: [Size], subject: Subject) -> Bool {
  positions.all_distinct(position => position)
    and (every position in positions {
      position < @changes.size and @changes[position].subject == subject
    })
    and every position, change in @changes {
      if change.subject == subject { positions.has(position) }
    }
}

spec fn Input.is_in_turn_order(self, positions: [Size]) -> Bool {
  every later in 0..positions.size {
    every earlier in 0..later { @goes_before(positions[earlier], positions[later]) }
  }
}

proof fn turns_rise<Subject: Key + Copy + Owned, State: Key + Copy + Owned>(
  input: Input<Subject, State>,
  a: Int,
  b: Int,
) {
  require input.goes_before(a, b)
  claim 0 <= input.turn(a) < input.turn(b)

  prove every size in 0..=input.changes.size {
    range_list(0, size).count(other => input.goes_before(other, a)) + Int(a < size)
      <= range_list(0, size).count(other => input.goes_before(other, b))
  }
}

proof fn neighbors_in_turn<Subject: Key + Copy + Owned, State: Key + Copy + Owned>(
  input: Input<Subject, State>,
  ordered: [Size],
  subject: Subject,
  i: Int,
) {
  require input.is_group(ordered, subject), input.is_in_turn_order(ordered), 0 <= i < ordered.size
  claim if i == 0 {
    input.just_before(ordered[i]) is none
  } else {
    input.just_before(ordered[i]) == ordered[i - 1]
  }

  prove every other in 0..input.changes.size {
    input.is_just_before(other, ordered[i]) == (i > 0 and other == ordered[i - 1])
  }

  unfold input.just_before(ordered[i])
}

proof fn none_goes_between<Subject: Key + Copy + Owned, State: Key + Copy + Owned>(
  input: Input<Subject, State>,
  earlier: Int,
  change: Int,
) {
  require input.goes_before(earlier, change)
  decreases input.turn(change) - input.turn(earlier)
  claim input.just_before(change) is some(other) and not input.goes_before(other, earlier)

  if range_list(0, input.changes.size).first_where(
    other => input.goes_before(earlier, other) and input.goes_before(other, change)
  ) is some(between) {
    turns_rise(input, earlier, between)
    none_goes_between(input, between, change)
  } else {
    prove input.is_just_before(earlier, change)
  }
}

proof fn none_is_applied_between<Subject: Key + Copy + Owned, State: Key + Copy + Owned>(
  input: Input<Subject, State>,
  earlier: Int,
  change: Int,
) {
  require input.goes_before(earlier, change), input.is_applied(earlier)
  decreases input.turn(change)
  claim input.applied_before(change) is some(latest)
    and input.is_applied(latest)
    and (earlier == latest or input.goes_before(earlier, latest))

  none_goes_between(input, earlier, change)
  if input.just_before(change) is some(other) and not input.is_applied(other) {
    none_is_applied_between(input, earlier, other)
  }
}

// A change wins unless the next one to be applied is at the same moment.
proof fn next_decides<Subject: Key + Copy + Owned, State: Key + Copy + Owned>(
  input: Input<Subject, State>,
  latest: Int,
  next: Int,
) {
  require input.is_applied(latest), input.is_applied(next), input.applied_before(next) == latest
  claim input.wins(latest) == not input.are_simultaneous(latest, next)
  claim every other in 0..input.changes.size {
    if input.is_applied(other) and input.applied_before(other) == latest { other == next }
  } by {
    if input.goes_before(next, other) { none_is_applied_between(input, next, other) }
  }

  prove every other in 0..input.changes.size {
    if input.goes_before(other, next) and input.is_applied(other) {
      not input.goes_before(latest, other)
    }
  }
}

// The moves are exactly the changes before the latest one that start a stay.
spec fn Trail.has_right_moves<State: Key + Copy + Owned, Subject: Key + Copy + Owned>(
  self,
  input: Input<Subject, State>,
) -> Bool {
  latest = @latest else return @moves.is_empty()
  input.is_applied(latest.change)
    and latest.is_in(input.changes)
    and @moves.last()?.state == input.state_before(latest.change)
    and (every move in @moves { input.starts_stay(move.change) })
    and every change in 0..input.changes.size {
      if input.goes_before(change, latest.change) and input.starts_stay(change) {
        @has_move(change)
      }
    }
}

spec fn Trail.has_move(self, change: Int) -> Bool {
  any move in @moves { move.change == change }
}

// These reasons aren't known at a change's own turn, but when the next is applied or the trail
// ends.
spec fn Anomaly.is_known_later(self) -> Bool { @reason is :superseded_by(_) | :already_in_state }

spec fn Trail.is_pending(self, anomaly: Anomaly<State>) -> Bool {
  anomaly.is_known_later() and @latest?.change == anomaly.change
}

spec fn Trail.is_in_order(self) -> Bool {
  is_trail(@moves) and every move in @moves { @latest is some(latest) and move.at < latest.at }
}

spec fn Trail.started(self) -> Moment? { (@moves.first() else @latest)?.at }

spec fn Move.is_in<State: Key + Copy + Owned, Subject: Key + Copy + Owned>(
  self,
  changes: [Change<Subject, State>],
) -> Bool {
  changes.get(@change) is some(change) and change.at == @at and change.state == @state
}
