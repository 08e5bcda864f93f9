// How many subjects are in each state at chosen moments.

part of dwell

// `by_state` has every state that any subject ever stayed in, even one that's empty at this moment.
pub data HeadCount<State: Key + Copy + Owned> { at: Moment, by_state: Map<State, Int> }

// The number of subjects in a state, which is 0 if nobody ever stayed in it.
pub fn HeadCount.in_state(self, state: read State) -> Int {
  claim result == if @by_state.has(state) { @by_state[state] } else { 0 }

  @by_state.get(state) else 0
}

// Returns a head count for each moment, in the order given. Each call sorts all the stays, so ask
// for many moments at once.
pub fn History.head_counts(self, moments: [Moment]) -> List<HeadCount<State>> fails AfterClosing {
  claim fails == moments.any(at => at > @closing)
  claim if fails AfterClosing(late) {
    moments.has(late.at) and late.at > @closing and late.closing == @closing
  }

  claim if succeeds { result.size == moments.size }
  claim if succeeds {
    every i, count in result { count.at == moments[i] }
  }

  claim if succeeds {
    every count in result {
      every state: State {
        count.in_state(state)
          == @timelines.values().count(timeline => timeline.is_in(state, count.at))
      }
    }
  }

  claim if succeeds {
    every count in result {
      count.by_state.keys() == states_in_order(@timelines.values())
    }
  }

  if moments.first_where(at => at > @closing) is some(at) {
    fail AfterClosing { at, closing: @closing }
  }

  traffic = @traffic()
  moments.map(at => head_count(traffic, at))
}

// The moments at which subjects entered one state, and left it.
data Traffic { entries: List<Moment> = [], exits: List<Moment> = [] }

fn History.traffic(self) -> Map<State, Traffic> {
  claim every _, traffic in result { traffic.is_sorted() }
  claim result.keys() == states_in_order(@timelines.values())
  claim every state: State {
    every at: Moment {
      at > @closing
        or present(result, state, at)
          == @timelines.values().count(timeline => timeline.is_in(state, at))
    }
  }

  var by_state = Map<State, Traffic>()
  for i in 0..@timelines.size {
    invariant by_state.keys() == states_in_order(@timelines.values()[..i])
    invariant every state: State {
      every at: Moment {
        at > @closing
          or present(by_state, state, at)
            == @timelines.values()[..i].count(timeline => timeline.is_in(state, at))
      }
    }

    add_traffic(edit by_state, @timelines.value_at(i))
  }

  spec unsorted = by_state
  for i in 0..by_state.size {
    invariant by_state.size == unsorted.size and by_state.keys() == unsorted.keys()
    invariant every done in 0..i { by_state.value_at(done).is_sorted() }
    invariant every state: State {
      every at: Moment { present(by_state, state, at) == present(unsorted, state, at) }
    }

    by_state.value_at(i).sort()
  }

  by_state
}

fn add_traffic<State: Key + Copy + Owned>(
  edit by_state: Map<State, Traffic>,
  timeline: Timeline<State>,
) {
  claim every state: State {
    every at: Moment {
      at > timeline.closing
        or present(by_state, state, at)
          == present(old by_state, state, at) + heads_in(timeline.stays, state, at)
    }
  }

  claim by_state.keys() == with_states((old by_state).keys(), timeline.stays)

  for i, stay in timeline.stays {
    invariant by_state.keys() == with_states((old by_state).keys(), timeline.stays[..i])
    invariant every state: State {
      every at: Moment {
        at > timeline.closing
          or present(by_state, state, at)
            == present(old by_state, state, at) + heads_in(timeline.stays[..i], state, at)
      }
    }

    // Stays never overlap, so this one can't count the subject a second time.
    prove every at: Moment {
      every done in 0..i { not (timeline.stays[done].covers(at) and stay.covers(at)) }
    }

    by_state.get_or_insert(stay.state, Traffic {}).add(stay)
  }
}

fn Traffic.add<State: Key + Copy + Owned>(edit self, stay: Stay<State>) {
  claim every at: Moment {
    if stay.is_finished() or at <= stay.end.moment() {
      @present(at) == (old self).present(at) + if stay.covers(at) { 1 } else { 0 }
    }
  }

  @entries.push(stay.since)
  if stay.end is :finished(left) { @exits.push(left) }
}

fn Traffic.sort(edit self) {
  claim @is_sorted()
  claim every at: Moment { @present(at) == (old self).present(at) }

  @entries.sort_by_int(at => at.micros())
  @exits.sort_by_int(at => at.micros())
}

fn head_count<State: Key + Copy + Owned>(
  traffic: Map<State, Traffic>,
  at: Moment,
) -> HeadCount<State> {
  proved require every _, each in traffic { each.is_sorted() }
  claim result.at == at and result.by_state.keys() == traffic.keys()
  claim every state: State { result.in_state(state) == present(traffic, state, at) }

  var by_state = Map<State, Int>()
  for state, each in traffic {
    invariant by_state.keys() == traffic.keys()[..traffic.size - _rest.size()]

    by_state[state] = count_up_to(each.entries, at) - count_up_to(each.exits, at)
  }

  HeadCount { at, by_state }
}

fn count_up_to(moments: [Moment], at: Moment) -> Size {
  proved require is_rising(moments)
  claim result == moments.count(moment => moment <= at)

  moments.partition_point(moment => moment <= at)
}
