// What README.md says should become of each change, for History.new's claims to use. This calls
// none of the package's code.

part of dwell

// The arguments of History.new. Its methods name a change by its position in `changes`.
spec data Input<Subject: Key + Copy + Owned, State: Key + Copy + Owned> {
  changes: List<Change<Subject, State>>,
  closing: Moment,
  policy: Policy<State>,
}

// Both changes are one subject's, and `a` has its turn first.
spec fn Input.goes_before(self, a: Int, b: Int) -> Bool {
  @policy.simultaneous.puts_first(a, b, @changes) and @changes[a].subject == @changes[b].subject
}

spec fn Simultaneous.puts_first<State: Key + Copy + Owned, Subject: Key + Copy + Owned>(
  self,
  a: Int,
  b: Int,
  changes: [Change<Subject, State>],
) -> Bool {
  first = changes.get(a) else return false
  second = changes.get(b) else return false
  if first.at != second.at { return first.at < second.at }
  match self {
    :in_list_order => a < b
    :in_reverse_list_order => a > b
    :in_state_order(states) => match (states.find(first.state), states.find(second.state)) {
      (some(i), some(j)) if i != j => i < j
      (none, some(_)) => true
      (some(_), none) => false
      else => a < b
    }
  }
}

// How many of the subject's changes go before this one.
spec fn Input.turn(self, change: Int) -> Int {
  range_list(0, @changes.size).count(other => @goes_before(other, change))
}

// The subject's change whose turn is just before this one's.
spec fn Input.just_before(self, change: Int) -> Int? {
  opaque

  claim if result is some(other) {
    @goes_before(other, change) and 0 <= @turn(other) < @turn(change)
  } by {
    if result is some(other) { turns_rise(self, other, change) }
  }

  range_list(0, @changes.size).first_where(other => @is_just_before(other, change))
}

spec fn Input.is_just_before(self, a: Int, b: Int) -> Bool {
  @goes_before(a, b) and every between in 0..@changes.size {
    not (@goes_before(a, between) and @goes_before(between, b))
  }
}

// The last of the subject's changes to be applied before this one has its turn.
spec fn Input.applied_before(self, change: Int) -> Int? {
  decreases @turn(change)
  claim if result is some(other) {
    @goes_before(other, change) and 0 <= @turn(other) < @turn(change)
  }

  other = try @just_before(change)
  latest = @applied_before(other)
  if @is_accepted(other, latest) { other } else { latest }
}

spec fn Input.is_applied(self, change: Int) -> Bool {
  @is_accepted(change, @applied_before(change))
}

// A change is left out only if it's too late, a duplicate, or a contradiction that the policy
// skips.
spec fn Input.is_accepted(self, change: Int, latest: Int?) -> Bool {
  @is_in_time(change)
    and if latest is some(other) {
      not @repeats(change, other)
        and not (@contradicts(change, other) and @policy.contradictory is :skip)
    }
}

spec fn Input.is_in_time(self, change: Int) -> Bool {
  @changes.get(change) is some(found) and found.at <= @closing
}

spec fn Input.state(self, change: Int) -> State? { @changes.get(change)?.state }

spec fn Input.are_simultaneous(self, a: Int, b: Int) -> Bool {
  @changes.get(a) is some(first) and @changes.get(b) is some(second) and first.at == second.at
}

spec fn Input.repeats(self, change: Int, latest: Int) -> Bool {
  @are_simultaneous(change, latest) and @state(change) == @state(latest)
}

spec fn Input.contradicts(self, change: Int, latest: Int) -> Bool {
  @changes.get(change) is some(found)
    and found.previous is some(previous)
    and @state(latest) != previous
    and not @repeats(change, latest)
}

// It's the last of the subject's changes to be applied at its moment.
spec fn Input.wins(self, change: Int) -> Bool {
  opaque

  @is_applied(change) and every other in 0..@changes.size {
    not (@goes_before(change, other) and @are_simultaneous(change, other) and @is_applied(other))
  }
}

// The subject's state until this change's moment.
spec fn Input.state_before(self, change: Int) -> State? {
  decreases @turn(change)

  latest = try @applied_before(change)
  if @are_simultaneous(change, latest) { @state_before(latest) } else { @state(latest) }
}

spec fn Input.starts_stay(self, change: Int) -> Bool {
  opaque

  @wins(change) and @state_before(change) != @state(change)
}

// README.md's table of reasons.
spec fn Input.is_true(self, anomaly: Anomaly<State>) -> Bool {
  opaque

  claim if result { anomaly.change < @changes.size }
  claim if result and anomaly.reason is :superseded_by(_) | :already_in_state {
    @is_applied(anomaly.change)
  }

  change = anomaly.change
  latest = @applied_before(change)
  change < @changes.size and match anomaly.reason {
    :after_closing => not @is_in_time(change)
    :superseded_by(other) => @supersedes(other, change)
    :duplicate_of(other) => @is_in_time(change) and latest == other and @repeats(change, other)
    :already_in_state => @wins(change) and @state_before(change) == @state(change)
    :contradiction_applied(state) => @is_contradiction(change, state) and @is_applied(change)
    :contradiction_skipped(state) => @is_contradiction(change, state) and not @is_applied(change)
    :start_missing(state) =>
      @is_in_time(change) and latest is none and @changes[change].previous == state
  }
}

spec fn Input.supersedes(self, next: Int, change: Int) -> Bool {
  @is_applied(change)
    and @is_applied(next)
    and @applied_before(next) == change
    and @are_simultaneous(change, next)
}

spec fn Input.is_contradiction(self, change: Int, state: State) -> Bool {
  @is_in_time(change)
    and @applied_before(change) is some(latest)
    and @state(latest) == state
    and @contradicts(change, latest)
}
