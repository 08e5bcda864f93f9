// Every subject's timeline, built from one list of changes.

part of dwell

pub type History<Subject: Key + Copy + Owned, State: Key + Copy + Owned> {
  pub readonly closing: Moment,
  // Has each subject that had started by the closing time.
  pub readonly timelines: Map<Subject, Timeline<State>>,
  // These are in the order of the list of changes.
  pub readonly anomalies: List<Anomaly<State>>,
}
  claim every _, timeline in @timelines { timeline.closing == @closing }

// Builds each subject's stays. The changes may be in any order.
pub fn History.new(
  changes: [Change<Subject, State>],
  closing: Moment,
  policy: Policy<State>,
) -> History<Subject, State> {
  claim result.closing == closing

  // A subject's timeline starts no later than any of its changes.
  claim every change in changes {
    if change.at <= closing {
      result.timelines.get(change.subject) is some(timeline) and timeline.started() <= change.at
    }
  }

  // No stay is made up.
  claim every subject, timeline in result.timelines { timeline.comes_from(changes, subject) }

  // No change vanishes.
  claim every position, change in changes {
    is_listed(result.anomalies, position)
      or (result.timelines.get(change.subject) is some(timeline)
        and timeline.has_stay_from(position))
  }

  claim result.timelines.keys()
    == subjects_in_order(changes).filter(subject => has_started(subject, changes, closing))
  claim result.anomalies.sorted((a, b) => a.change < b.change)

  groups = positions_by_subject(changes)
  var timelines = Map<Subject, Timeline<State>>(), anomalies = List<Anomaly<State>>()
  for subject, positions in groups {
    invariant every done, timeline in timelines {
      timeline.closing == closing and timeline.comes_from(changes, done)
    }

    invariant every change in changes {
      if change.at <= closing and not _rest.has(change.subject) {
        timelines.get(change.subject) is some(timeline) and timeline.started() <= change.at
      }
    }

    invariant every position, change in changes {
      _rest.has(change.subject)
        or is_listed(anomalies, position)
        or (timelines.get(change.subject) is some(timeline) and timeline.has_stay_from(position))
    }

    invariant timelines.keys() == groups.keys()[..groups.size - _rest.size()]
      .filter(done => has_started(done, changes, closing))

    trail = follow(positions, changes, closing, policy)
    spec earlier = anomalies
    anomalies.extend(trail.anomalies)
    prove every position: Int {
      if is_listed(earlier, position) or is_listed(trail.anomalies, position) {
        is_listed(anomalies, position)
      }
    }

    prove has_started(subject, changes, closing) == not trail.moves.is_empty()
    if trail.moves.is_empty() { continue }
    timeline = Timeline.new(trail.moves, closing)
    prove timeline.comes_from(changes, subject)
    prove every move in trail.moves { timeline.has_stay_from(move.change) }
    timelines[subject] = timeline
  }

  spec unsorted = anomalies
  anomalies.sort_by_int(anomaly => anomaly.change)
  prove every position: Int {
    if is_listed(unsorted, position) { is_listed(anomalies, position) }
  }

  History { closing, timelines, anomalies }
}

fn positions_by_subject<Subject: Key + Copy + Owned, State: Key + Copy + Owned>(
  changes: [Change<Subject, State>],
) -> Map<Subject, List<Size>> {
  claim every position, change in changes {
    result.get(change.subject) is some(positions) and positions.has(position)
  }

  claim every subject, positions in result {
    every position in positions {
      position < changes.size and changes[position].subject == subject
    }
  }

  claim result.keys() == subjects_in_order(changes)

  var groups = Map<Subject, List<Size>>()
  for position, change in changes {
    invariant groups.keys() == subjects_in_order(changes[..position])
    invariant every done in 0..position {
      groups.get(changes[done].subject) is some(positions) and positions.has(done)
    }

    groups.get_or_insert(change.subject, []).push(position)
  }

  groups
}

// Applies the changes at these positions, which are all one subject's.
fn follow<Subject: Key + Copy + Owned, State: Key + Copy + Owned>(
  positions: [Size],
  changes: [Change<Subject, State>],
  closing: Moment,
  policy: Policy<State>,
) -> Trail<State> {
  proved require every position in positions { position < changes.size }
  claim is_trail(result.moves)
  claim every position in positions { result.accounts_for(position) }
  claim every position in positions {
    if changes[position].at <= closing {
      result.moves.size > 0 and result.moves[0].at <= changes[position].at
    }
  }

  claim every move in result.moves {
    move.at <= closing and positions.has(move.change) and move.is_in(changes)
  }

  var ordered = copy positions, trail = Trail<State> {}
  sort_for_applying(edit ordered, changes, policy.simultaneous)
  for done, position in ordered {
    invariant every i in 0..done { trail.accounts_for(ordered[i]) }
    invariant every move in trail.moves {
      move.at <= closing and ordered[..done].has(move.change) and move.is_in(changes)
    }

    invariant if trail.latest is some(move) {
      move.at <= closing and ordered[..done].has(move.change) and move.is_in(changes)
    }

    invariant trail.is_in_order()
    invariant if done > 0 and changes[ordered[0]].at <= closing {
      trail.started() == changes[ordered[0]].at
    }

    change = changes[position]
    if change.at > closing {
      trail.list(position, :after_closing)
    } else {
      move = Move { at: change.at, state: change.state, change: position }
      trail.apply(move, change.previous, policy.contradictory)
    }
  }

  trail.settle()
  trail
}

spec fn has_started<Subject: Key + Copy + Owned, State: Key + Copy + Owned>(
  subject: Subject,
  changes: [Change<Subject, State>],
  closing: Moment,
) -> Bool {
  any change in changes { change.subject == subject and change.at <= closing }
}

spec fn Move.is_in<State: Key + Copy + Owned, Subject: Key + Copy + Owned>(
  self,
  changes: [Change<Subject, State>],
) -> Bool {
  changes.get(@change) is some(change) and change.at == @at and change.state == @state
}

// Each stay has the moment and the state of the change that it names, which is this subject's.
spec fn Timeline.comes_from<State: Key + Copy + Owned, Subject: Key + Copy + Owned>(
  self,
  changes: [Change<Subject, State>],
  subject: Subject,
) -> Bool {
  every stay in @stays {
    changes.get(stay.change) is some(change)
      and change.subject == subject
      and change.at == stay.since
      and change.state == stay.state
  }
}

spec fn Timeline.has_stay_from(self, change: Int) -> Bool {
  any stay in @stays { stay.change == change }
}
