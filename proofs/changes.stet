// Why a timeline that follows rules/changes.stet keeps promises/changes.stet, and the terms for
// sorting changes.

part of dwell

// The change was in time, and this is its subject's timeline.
spec fn Timeline.is_built_for<State: Key + Copy + Owned, Subject: Key + Copy + Owned>(
  self,
  input: Input<Subject, State>,
  position: Int,
) -> Bool {
  input.is_in_time(position)
    and @closing == input.closing
    and @comes_from(input.changes, input.changes[position].subject)
    and @follows_policy(input, input.changes[position].subject)
}

proof fn stays_come_from_winners<Subject: Key + Copy + Owned, State: Key + Copy + Owned>(
  input: Input<Subject, State>,
  timeline: Timeline<State>,
  position: Int,
) {
  require timeline.is_built_for(input, position)
  claim every stay in timeline.stays { input.wins(stay.change) and input.is_applied(stay.change) }

  claim every stay in timeline.stays {
    if input.goes_before(stay.change, position) {
      input.applied_before(position) is some(latest) and stay.since <= input.changes[latest].at
    }
  } by {
    none_is_applied_between(input, stay.change, position)
  }
}

proof fn state_before_is_on_timeline<Subject: Key + Copy + Owned, State: Key + Copy + Owned>(
  input: Input<Subject, State>,
  timeline: Timeline<State>,
  position: Int,
) {
  spec change = input.changes[position]

  require timeline.is_built_for(input, position)
  decreases input.turn(position)

  claim input.state_before(position)
    == timeline.stays.last_where(stay => stay.since < change.at)?.state

  stays_come_from_winners(input, timeline, position)
  if input.applied_before(position) is some(latest) {
    state_before_is_on_timeline(input, timeline, latest)
    if not input.are_simultaneous(latest, position) {
      earlier_moment_is_won(input, latest, position)
      winner_has_stay(input, timeline, latest)
    }
  }
}

proof fn earlier_moment_is_won<Subject: Key + Copy + Owned, State: Key + Copy + Owned>(
  input: Input<Subject, State>,
  latest: Int,
  next: Int,
) {
  require input.applied_before(next) == latest, not input.are_simultaneous(latest, next)
  claim input.wins(latest)

  prove every other in 0..input.changes.size {
    if input.goes_before(other, next) and input.is_applied(other) {
      not input.goes_before(latest, other)
    }
  } by {
    none_is_applied_between(input, other, next)
  }

  latest_is_applied(input, next)
}

// Only the winner can start a stay at its moment, and it does unless the subject was in its state.
proof fn winner_has_stay<Subject: Key + Copy + Owned, State: Key + Copy + Owned>(
  input: Input<Subject, State>,
  timeline: Timeline<State>,
  position: Int,
) {
  spec change = input.changes[position]

  require timeline.is_built_for(input, position)
  require input.wins(position)

  claim if input.state_before(position) == change.state {
    every stay in timeline.stays { stay.since != change.at }
  } else {
    any stay in timeline.stays { stay.since == change.at and stay.state == change.state }
  }

  stays_come_from_winners(input, timeline, position)
  prove every stay in timeline.stays {
    if stay.since == change.at { stay.change == position }
  }
}

proof fn winner_is_in_force<Subject: Key + Copy + Owned, State: Key + Copy + Owned>(
  input: Input<Subject, State>,
  timeline: Timeline<State>,
  position: Int,
) {
  spec change = input.changes[position]

  require timeline.is_built_for(input, position)
  require input.wins(position)

  claim any stay in timeline.stays {
    stay.state == change.state
      and stay.covers(change.at)
      and (stay.since < change.at) == (input.state_before(position) == change.state)
  }

  state_before_is_on_timeline(input, timeline, position)
  winner_has_stay(input, timeline, position)
}

proof fn last_change_is_in_force<Subject: Key + Copy + Owned, State: Key + Copy + Owned>(
  input: Input<Subject, State>,
  timeline: Timeline<State>,
  position: Int,
) {
  spec change = input.changes[position]

  require timeline.is_built_for(input, position)
  require input.is_last_at_its_moment(position)
  require change.previous is none or input.policy.contradictory is :apply

  claim timeline.is_in(change.state, change.at)

  // If it's a duplicate, then its first copy wins.
  winner = if input.is_applied(position) {
    position
  } else {
    input.applied_before(position) else position
  }

  prove every other in 0..input.changes.size {
    if input.goes_before(other, position) and input.is_applied(other) {
      not input.goes_before(winner, other)
    }
  } by {
    none_is_applied_between(input, other, position)
  }

  latest_is_applied(input, position)
  winner_is_in_force(input, timeline, winner)
}

proof fn lone_change_is_checked<Subject: Key + Copy + Owned, State: Key + Copy + Owned>(
  input: Input<Subject, State>,
  timeline: Timeline<State>,
  position: Int,
  state: State,
) {
  spec change = input.changes[position]

  require timeline.is_built_for(input, position)
  require change.previous is not none
  require input.is_alone_at_its_moment(position)

  claim if timeline.was_in_until(state, change.at) {
    timeline.is_in(
      if change.previous == state or input.policy.contradictory is :apply {
        change.state
      } else {
        state
      },
      change.at,
    )
  }

  if not timeline.was_in_until(state, change.at) { return }
  state_before_is_on_timeline(input, timeline, position)
  prove input.state_before(position) == state

  // Being alone, it can't be a duplicate.
  prove input.is_applied(position)
    == (change.previous == state or input.policy.contradictory is :apply)
  if input.is_applied(position) {
    winner_is_in_force(input, timeline, position)
  } else {
    stays_come_from_winners(input, timeline, position)

    // No other change could start a stay at this moment, so the one before goes on.
    prove every stay in timeline.stays { stay.since != change.at }
  }
}

proof fn latest_is_applied<Subject: Key + Copy + Owned, State: Key + Copy + Owned>(
  input: Input<Subject, State>,
  change: Int,
) {
  decreases input.turn(change)
  claim if input.applied_before(change) is some(latest) { input.is_applied(latest) }

  if input.just_before(change) is some(other) { latest_is_applied(input, other) }
}

proof fn first_has_none_applied_before<Subject: Key + Copy + Owned, State: Key + Copy + Owned>(
  input: Input<Subject, State>,
  change: Int,
) {
  decreases input.turn(change)
  claim if input.is_in_time(change) {
    input.is_first(change) == (input.applied_before(change) is none)
  }

  if range_list(0, input.changes.size).first_where(other => input.goes_before(other, change))
      is some(earlier) {
    none_goes_between(input, earlier, change)
  }
}

proof fn unlisted_previous_is_seen<Subject: Key + Copy + Owned, State: Key + Copy + Owned>(
  input: Input<Subject, State>,
  anomalies: [Anomaly<State>],
  timeline: Timeline<State>,
  position: Size,
) {
  spec change = input.changes[position]

  require timeline.is_built_for(input, position), not is_listed(anomalies, position)
  require input.changes.size <= Size.largest()
  require every anomaly: Anomaly<State> {
    anomalies.count_of(anomaly) == Int(input.is_true(anomaly))
  }

  claim if change.previous is some(state) {
    timeline.was_in_until(state, change.at) or input.comes_straight_from(position, state)
  }

  state = change.previous else return
  prove not input.is_true(Anomaly { change: position, reason: :start_missing(state) })
  latest = input.applied_before(position) else return
  actual = input.changes[latest].state
  prove not input.is_true(Anomaly { change: position, reason: :duplicate_of(latest) })
  prove not input.is_true(Anomaly { change: position, reason: :contradiction_applied(actual) })
  prove not input.is_true(Anomaly { change: position, reason: :contradiction_skipped(actual) })
  prove actual == state
  state_before_is_on_timeline(input, timeline, position)
}

spec fn Simultaneous.has_ranks(self, ranks: Map<State, Int>) -> Bool {
  if self is :in_state_order(states) {
    every state: State { ranks.get(state) == states.find(state) }
  }
}

spec fn is_oldest_first<Subject: Key + Copy + Owned, State: Key + Copy + Owned>(
  positions: [Size],
  changes: [Change<Subject, State>],
) -> Bool {
  (every position in positions { position < changes.size }) and every later in 0..positions.size {
    every earlier in 0..later {
      changes[positions[earlier]].at <= changes[positions[later]].at
    }
  }
}
