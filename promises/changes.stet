// What a user can count on, said of the finished history. These take only the order of turns from
// rules/changes.stet, so they check the rest of it.

part of dwell

// A change that's alone at its moment, or last there in the policy's order, puts its subject in its
// state. Only being skipped as a contradiction can stop it.
pub proof fn last_change_wins<Subject: Key + Copy + Owned, State: Key + Copy + Owned>(
  changes: [Change<Subject, State>],
  closing: Moment,
  policy: Policy<State>,
) {
  spec input = Input { changes, closing, policy }
  spec history = History.new(changes, closing, policy)

  claim every position, change in changes {
    if change.at <= closing
        and input.is_last_at_its_moment(position)
        and (change.previous is none or policy.contradictory is :apply) {
      history.timelines[change.subject].is_in(change.state, change.at)
    }
  } by {
    last_change_is_in_force(input, history.timelines[change.subject], position)
  }
}

// A change that's alone at its moment takes effect if its `previous` is right. If that's wrong,
// `:apply` believes the change, and `:skip` leaves the subject where it was.
pub proof fn previous_is_checked<Subject: Key + Copy + Owned, State: Key + Copy + Owned>(
  changes: [Change<Subject, State>],
  closing: Moment,
  policy: Policy<State>,
  actual: State,
) {
  spec input = Input { changes, closing, policy }
  spec history = History.new(changes, closing, policy)

  claim every position, change in changes {
    if change.at <= closing
        and change.previous is not none
        and input.is_alone_at_its_moment(position)
        and history.timelines[change.subject].was_in_until(actual, change.at) {
      takes_effect = change.previous == actual or policy.contradictory is :apply
      history.timelines[change.subject].is_in(
        if takes_effect { change.state } else { actual },
        change.at,
      )
    }
  } by {
    lone_change_is_checked(input, history.timelines[change.subject], position, actual)
  }
}

// A change that's listed as already in its state falls inside a stay in that state.
pub proof fn listed_stay_goes_on<Subject: Key + Copy + Owned, State: Key + Copy + Owned>(
  changes: [Change<Subject, State>],
  closing: Moment,
  policy: Policy<State>,
) {
  spec input = Input { changes, closing, policy }
  spec history = History.new(changes, closing, policy)

  claim every anomaly in history.anomalies {
    if anomaly.reason is :already_in_state {
      changes.get(anomaly.change) is some(change)
        and history.timelines.get(change.subject) is some(timeline)
        and any stay in timeline.stays {
          stay.state == change.state and stay.since < change.at and stay.covers(change.at)
        }
    }
  } by {
    prove input.is_true(anomaly)
    winner_is_in_force(input, history.timelines[changes[anomaly.change].subject], anomaly.change)
  }
}

// A change that says where it came from is listed, unless the history bears it out: the subject was
// in that state until then, or had entered it at that same moment.
pub proof fn previous_is_seen_or_listed<Subject: Key + Copy + Owned, State: Key + Copy + Owned>(
  changes: [Change<Subject, State>],
  closing: Moment,
  policy: Policy<State>,
) {
  spec input = Input { changes, closing, policy }
  spec history = History.new(changes, closing, policy)

  claim every position, change in changes {
    if change.previous is some(state) and not is_listed(history.anomalies, position) {
      history.timelines.get(change.subject) is some(timeline)
        and (timeline.was_in_until(state, change.at) or input.comes_straight_from(position, state))
    }
  } by {
    unlisted_previous_is_seen(input, history.anomalies, history.timelines[change.subject], position)
  }
}

// A started subject's first change is listed with the state that it came from, if it names one.
// That's the subject's only missing start.
pub proof fn only_first_change_misses_start<Subject: Key + Copy + Owned, State: Key + Copy + Owned>(
  changes: [Change<Subject, State>],
  closing: Moment,
  policy: Policy<State>,
  position: Size,
  state: State,
) {
  spec input = Input { changes, closing, policy }
  spec history = History.new(changes, closing, policy)

  claim history.anomalies.count_of(Anomaly { change: position, reason: :start_missing(state) })
    == Int(
      changes.get(position) is some(change)
        and change.at <= closing
        and change.previous == state
        and input.is_first(position)
    )

  // A subject has only one first change.
  claim every i, change in changes {
    if input.is_first(position) and changes.get(position)?.subject == change.subject {
      input.is_first(i) == (i == position)
    }
  }

  first_has_none_applied_before(input, position)
}

spec fn Input.is_first(self, change: Int) -> Bool {
  every other in 0..@changes.size { not @goes_before(other, change) }
}

// One of the subject's earlier changes at the same moment entered this state.
spec fn Input.comes_straight_from(self, change: Int, state: State) -> Bool {
  any other in 0..@changes.size {
    @goes_before(other, change) and @are_simultaneous(other, change) and @state(other) == state
  }
}

spec fn Input.is_last_at_its_moment(self, change: Int) -> Bool {
  every other in 0..@changes.size {
    not (@goes_before(change, other) and @are_simultaneous(change, other))
  }
}

spec fn Input.is_alone_at_its_moment(self, position: Int) -> Bool {
  @changes.get(position) is some(change) and every i, other in @changes {
    i == position or other.subject != change.subject or other.at != change.at
  }
}
