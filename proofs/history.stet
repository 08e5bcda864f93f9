// Why each timeline is right, and no change vanishes.

part of dwell

spec fn Timeline.is_right<State: Key + Copy + Owned, Subject: Key + Copy + Owned>(
  self,
  input: Input<Subject, State>,
  subject: Subject,
) -> Bool {
  opaque

  @comes_from(input.changes, subject)
    and @starts_first(input.changes, subject)
    and @follows_policy(input, subject)
}

spec fn Timeline.starts_first<State: Key + Copy + Owned, Subject: Key + Copy + Owned>(
  self,
  changes: [Change<Subject, State>],
  subject: Subject,
) -> Bool {
  every change in changes {
    if change.subject == subject { @started() <= change.at }
  }
}

proof fn no_change_vanishes<Subject: Key + Copy + Owned, State: Key + Copy + Owned>(
  input: Input<Subject, State>,
  anomalies: [Anomaly<State>],
  change: Size,
) {
  require change < input.changes.size <= Size.largest()
  require every anomaly: Anomaly<State> {
    anomalies.count_of(anomaly) == Int(input.is_true(anomaly))
  }

  claim is_listed(anomalies, change) or (input.starts_stay(change) and input.is_in_time(change))

  if input.starts_stay(change) { return }

  if not input.is_in_time(change) {
    prove input.is_true(Anomaly { change, reason: :after_closing })
  } else if input.wins(change) {
    prove input.is_true(Anomaly { change, reason: :already_in_state })
  } else if input.is_applied(change) {
    prove any next in 0..input.changes.size { input.supersedes(next, change) } by {
      loser_is_superseded(input, change)
    }

    if range_list(0, input.changes.size).first_where(next => input.supersedes(next, change))
        is some(next) {
      prove input.is_true(Anomaly { change, reason: :superseded_by(next) })
    }
  } else if input.applied_before(change) is some(latest) {
    prove input.is_true(Anomaly { change, reason: :duplicate_of(latest) })
      or input.is_true(Anomaly {
        change,
        reason: :contradiction_skipped(input.changes[latest].state),
      })
  }
}

proof fn loser_is_superseded<Subject: Key + Copy + Owned, State: Key + Copy + Owned>(
  input: Input<Subject, State>,
  change: Int,
) {
  require input.is_applied(change), not input.wins(change)
  claim any next in 0..input.changes.size { input.supersedes(next, change) }

  if range_list(0, input.changes.size).first_where(
    later => input.goes_before(change, later)
      and input.are_simultaneous(change, later)
      and input.is_applied(later)
  ) is some(later) {
    next_is_found(input, change, later)
  }
}

proof fn next_is_found<Subject: Key + Copy + Owned, State: Key + Copy + Owned>(
  input: Input<Subject, State>,
  change: Int,
  later: Int,
) {
  require input.is_applied(change),
    input.is_applied(later),
    input.goes_before(change, later),
    input.are_simultaneous(change, later)
  decreases input.turn(later)
  claim any next in 0..input.changes.size { input.supersedes(next, change) }

  none_is_applied_between(input, change, later)
  if input.applied_before(later) is some(latest) and latest != change {
    next_is_found(input, change, latest)
  }
}
