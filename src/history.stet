// Every subject's timeline, built from one list of changes.

part of dwell

pub type History<Subject: Key + Copy + Owned, State: Key + Copy + Owned> {
  pub readonly closing: Moment,
  // Has each subject that had started by the closing time.
  pub readonly timelines: Map<Subject, Timeline<State>>,
  // These are in the order of the list of changes.
  pub readonly anomalies: List<Anomaly<State>>,
}
  claim every _, timeline in @timelines { timeline.closing == @closing }

// Builds each subject's stays. The changes may be in any order.
pub fn History.new(
  changes: [Change<Subject, State>],
  closing: Moment,
  policy: Policy<State>,
) -> History<Subject, State> {
  spec input = Input { changes, closing, policy }

  claim result.closing == closing

  // The policy decides exactly which changes start a stay.
  claim every subject, timeline in result.timelines { timeline.follows_policy(input, subject) }

  // Each reason that's true is listed once, and no other is listed.
  claim every anomaly: Anomaly<State> {
    result.anomalies.count_of(anomaly) == Int(input.is_true(anomaly))
  }

  // A subject's timeline starts no later than any of its changes.
  claim every change in changes {
    if change.at <= closing {
      result.timelines.get(change.subject) is some(timeline) and timeline.started() <= change.at
    }
  }

  // No stay is made up.
  claim every subject, timeline in result.timelines { timeline.comes_from(changes, subject) }

  // No change vanishes.
  claim every position, change in changes {
    is_listed(result.anomalies, position)
      or (result.timelines.get(change.subject) is some(timeline)
        and timeline.has_stay_from(position))
  } by {
    no_change_vanishes(input, result.anomalies, position)
  }

  // Subjects and anomalies are in the order of the changes.
  claim result.timelines.keys()
    == subjects_in_order(changes).filter(subject => has_started(subject, changes, closing))
  claim result.anomalies.sorted((a, b) => a.change < b.change)

  groups = positions_by_subject(changes)
  ranks = policy.simultaneous.ranks()
  var history = History<Subject, State> { closing, timelines: Map(), anomalies: [] }
  for i in 0..groups.size {
    invariant history.closing == closing
    invariant history.timelines.keys()
      == groups.keys()[..i].filter(done => has_started(done, changes, closing))
    invariant every done, timeline in history.timelines { timeline.is_right(input, done) }
    invariant every anomaly: Anomaly<State> {
      history.anomalies.count_of(anomaly)
        == Int(input.is_true(anomaly) and groups.keys()[..i].has(changes[anomaly.change].subject))
    }

    history.add_subject(groups.key_at(i), groups.value_at(i), changes, policy, ranks)
  }

  prove every subject, timeline in history.timelines {
    timeline.comes_from(changes, subject)
      and timeline.starts_first(changes, subject)
      and timeline.follows_policy(input, subject)
  } by {
    unfold timeline.is_right(input, subject)
  }

  prove every change in changes {
    if change.at <= closing { history.timelines.keys().has(change.subject) }
  }

  // This sort has to be stable. A change that's listed twice has its contradiction or missing start
  // first, which is the order that they were found in. No claim says so, and only tests check it.
  history.anomalies.sort_by_int(anomaly => anomaly.change)
  history
}

// Adds the subject's anomalies and, if it has started, its timeline.
fn History.add_subject(
  edit self,
  subject: Subject,
  positions: [Size],
  changes: [Change<Subject, State>],
  policy: Policy<State>,
  ranks: Map<State, Int>,
) {
  spec input = Input { changes, closing: old @closing, policy }

  proved require input.is_group(positions, subject) and not @timelines.has(subject)
  proved require policy.simultaneous.has_ranks(ranks)
  claim @timelines.keys()
    == (old @timelines).keys()
      + if has_started(subject, changes, @closing) { [subject] } else { [] }
  claim every other: Subject {
    other == subject or identical(@timelines.get(other), (old @timelines).get(other))
  }

  claim if @timelines.get(subject) is some(timeline) { timeline.is_right(input, subject) }
  claim every anomaly: Anomaly<State> {
    @anomalies.count_of(anomaly)
      == (old @anomalies).count_of(anomaly)
        + Int(input.is_true(anomaly) and changes[anomaly.change].subject == subject)
  }

  trail = follow(proof_only(subject), positions, changes, @closing, policy, ranks)
  @anomalies.extend(trail.anomalies)
  if trail.moves.is_empty() { return }
  timeline = Timeline.new(trail.moves, @closing)
  prove timeline.comes_from(changes, subject)
  prove every position: Int {
    if trail.has_move(position) { timeline.has_stay_from(position) }
  }

  prove timeline.follows_policy(input, subject)
  @timelines[subject] = timeline
}

fn positions_by_subject<Subject: Key + Copy + Owned, State: Key + Copy + Owned>(
  changes: [Change<Subject, State>],
) -> Map<Subject, List<Size>> {
  claim every position, change in changes {
    result.get(change.subject) is some(positions) and positions.has(position)
  }

  claim every subject, positions in result {
    every position in positions {
      position < changes.size and changes[position].subject == subject
    }
  }

  claim every _, positions in result { positions.all_distinct(position => position) }
  claim result.keys() == subjects_in_order(changes)

  var groups = Map<Subject, List<Size>>()
  for position, change in changes {
    invariant every _, positions in groups {
      positions.all_distinct(done => done) and every done in positions { done < position }
    }

    invariant groups.keys() == subjects_in_order(changes[..position])
    invariant every done in 0..position {
      groups.get(changes[done].subject) is some(positions) and positions.has(done)
    }

    groups.get_or_insert(change.subject, []).push(position)
  }

  groups
}
