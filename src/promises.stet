// What a user can count on, said of the finished history. These take only the order of turns from
// src/rules.stet, so they check the rest of it.

part of dwell

// A change that's alone at its moment, or last there in the policy's order, puts its subject in its
// state. Only being skipped as a contradiction can stop it.
pub proof fn last_change_wins<Subject: Key + Copy + Owned, State: Key + Copy + Owned>(
  changes: [Change<Subject, State>],
  closing: Moment,
  policy: Policy<State>,
) {
  spec input = Input { changes, closing, policy }
  spec history = History.new(changes, closing, policy)

  claim every position, change in changes {
    if change.at <= closing
        and input.is_last_at_its_moment(position)
        and (change.previous is none or policy.contradictory is :apply) {
      history.timelines[change.subject].is_in(change.state, change.at)
    }
  } by {
    last_change_is_in_force(input, history.timelines[change.subject], position)
  }
}

// A change that's alone at its moment takes effect if its `previous` is right. If that's wrong,
// `:apply` believes the change, and `:skip` leaves the subject where it was.
pub proof fn previous_is_checked<Subject: Key + Copy + Owned, State: Key + Copy + Owned>(
  changes: [Change<Subject, State>],
  closing: Moment,
  policy: Policy<State>,
  actual: State,
) {
  spec input = Input { changes, closing, policy }
  spec history = History.new(changes, closing, policy)

  claim every position, change in changes {
    if change.at <= closing
        and change.previous is not none
        and input.is_alone_at_its_moment(position)
        and history.timelines[change.subject].was_in_until(actual, change.at) {
      takes_effect = change.previous == actual or policy.contradictory is :apply
      history.timelines[change.subject].is_in(
        if takes_effect { change.state } else { actual },
        change.at,
      )
    }
  } by {
    lone_change_is_checked(input, history.timelines[change.subject], position, actual)
  }
}

// A change that's listed as already in its state falls inside a stay in that state.
pub proof fn listed_stay_goes_on<Subject: Key + Copy + Owned, State: Key + Copy + Owned>(
  changes: [Change<Subject, State>],
  closing: Moment,
  policy: Policy<State>,
) {
  spec input = Input { changes, closing, policy }
  spec history = History.new(changes, closing, policy)

  claim every anomaly in history.anomalies {
    if anomaly.reason is :already_in_state {
      changes.get(anomaly.change) is some(change)
        and history.timelines.get(change.subject) is some(timeline)
        and any stay in timeline.stays {
          stay.state == change.state and stay.since < change.at and stay.covers(change.at)
        }
    }
  } by {
    prove input.is_true(anomaly)
    winner_is_in_force(input, history.timelines[changes[anomaly.change].subject], anomaly.change)
  }
}

spec fn Input.is_last_at_its_moment(self, change: Int) -> Bool {
  every other in 0..@changes.size {
    not (@goes_before(change, other) and @are_simultaneous(change, other))
  }
}

spec fn Input.is_alone_at_its_moment(self, position: Int) -> Bool {
  @changes.get(position) is some(change) and every i, other in @changes {
    i == position or other.subject != change.subject or other.at != change.at
  }
}

// The subject was in this state just before this moment.
pub spec fn Timeline.was_in_until(self, state: State, at: Moment) -> Bool {
  any stay in @stays { stay.state == state and stay.since < at <= stay.end.moment() }
}
