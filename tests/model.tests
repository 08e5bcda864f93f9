// Compares the package with a slow model that lives through a short day one hour at a time.

import dwell { Anomaly, ClockStatus, Policy, Reading, StateClock, Totals }
import ../src/helpers { hour, tallies }
import ./rows { Hour, Row, State, Who, build }

// One subject's state at each hour up to the closing time, and what was odd about its rows.
data Day { states: List<State?> = [], anomalies: List<Anomaly<State>> = [] }

fn live(who: Who, rows: [Row], closing: Hour, policy: Policy<State>) -> Day {
  var day = Day {}, state: State? = none
  for now in 0..=closing {
    before = state
    var moved_by: Size? = none
    for change in queue(who, now, rows, policy) {
      row = rows[change]
      if moved_by is some(first) and state == row.state {
        day.anomalies.push(Anomaly { change, reason: :duplicate_of(first) })
        continue
      }

      if state is none and row.previous is some(earlier) {
        day.anomalies.push(Anomaly { change, reason: :start_missing(earlier) })
      }

      if state is some(actual) and row.previous is not none and row.previous != actual {
        if policy.contradictory is :skip {
          day.anomalies.push(Anomaly { change, reason: :contradiction_skipped(actual) })
          continue
        }

        day.anomalies.push(Anomaly { change, reason: :contradiction_applied(actual) })
      }

      if moved_by is some(loser) {
        day.anomalies.push(Anomaly { change: loser, reason: :superseded_by(change) })
      }

      state = row.state
      moved_by = change
    }

    if moved_by is some(change) and state == before {
      day.anomalies.push(Anomaly { change, reason: :already_in_state })
    }

    day.states.push(state)
  }

  for change, row in rows {
    if row.who == who and row.at > closing {
      day.anomalies.push(Anomaly { change, reason: :after_closing })
    }
  }

  day
}

// The positions of a subject's rows at one hour, in the policy's order.
fn queue(who: Who, now: Int, rows: [Row], policy: Policy<State>) -> List<Size> {
  listed =
    List.filled_by(rows.size, i => Size(i)).filter(i => rows[i].who == who and rows[i].at == now)
  match policy.simultaneous {
    :in_list_order => listed
    :in_reverse_list_order => listed.reversed()
    :in_state_order(states) => {
      var ordered = listed.filter(i => not states.has(rows[i].state))
      for state in states {
        for i in listed {
          if rows[i].state == state { _ = ordered.push_unique(i) }
        }
      }

      ordered
    }
  }
}

data Run { state: State, since: Int, hours: Int, visit: Int, is_finished: Bool }

fn Day.runs(self) -> List<Run> {
  var runs = List<Run>()
  for now, known in @states {
    state = known else continue
    if edit runs.last() is some(last) {
      last.hours += 1
      if last.state == state { continue }
      last.is_finished = true
    }

    visit = 1 + runs.count(run => run.state == state)
    runs.push(Run { state, since: now, hours: 0, visit, is_finished: false })
  }

  runs
}

fn Day.reading(self, runs_in: [State], limit: Int) -> Reading {
  is_on = @states.map(known => known is some(state) and runs_in.has(state))
  shown = List.filled_by(is_on.size, now => is_on[..now].count(on => on))
  elapsed = shown[shown.size - 1]
  reached = if limit == 0 { is_on.find(true) } else { shown.find(limit) }
  left = (limit - elapsed) * 1h
  status: ClockStatus = match reached {
    some(at) => :reached(hour(at))
    none => if is_on.last() == true { :running(left) } else { :paused(left) }
  }

  Reading { elapsed: elapsed * 1h, status }
}

test "stays and anomalies match the model" (rows: [Row], closing: Hour, policy: Policy<State>) {
  history = build(rows, closing, policy)
  anomalies = Who.all.flat_map(who => live(who, rows, closing, policy).anomalies)
  expect history.anomalies == anomalies.sorted_by(anomaly => anomaly.change)

  for who in Who.all {
    day = live(who, rows, closing, policy)
    expect history.timelines.has(who) == not day.runs().is_empty()
    timeline = history.timelines.get(who) else continue
    for now, state in day.states { expect timeline.state_at(hour(now)) == state }
    expect timeline.stays.map(
      stay => (stay.state, stay.since, stay.elapsed(), stay.visit, stay.is_finished())
    )
      == day.runs()
        .map(run => (run.state, hour(run.since), run.hours * 1h, run.visit, run.is_finished))
  }
}

test "totals match the model" (rows: [Row], closing: Hour, policy: Policy<State>) {
  runs = Who.all.flat_map(who => live(who, rows, closing, policy).runs())
  by_state = build(rows, closing, policy).totals()
  expect Set.of(by_state.keys()) == Set.of(runs.map(run => run.state))
  expect tallies_match(by_state, runs)
}

fn tallies_match(by_state: Map<State, Totals>, runs: [Run]) -> Bool {
  tallies(by_state).all(found => {
    alike = runs.filter(
      run => (run.state, run.visit != 1, run.is_finished)
        == (found.state, found.is_return, found.is_finished)
    )

    found.tally.stays == alike.size and found.tally.time() == alike.sum(run => run.hours) * 1h
  })
}

// Goes through the period an hour at a time, and keeps the hours that each run was there for.
fn Day.runs_between(self, start: Int, end: Int) -> List<Run> {
  @runs().filter_map(run => {
    var hours = 0
    for now in start..end {
      if run.since <= now < run.since + run.hours { hours += 1 }
    }

    if hours == 0 { return none }
    has_left = @states[run.since..end + 1].any(state => state != run.state)
    Run { ..run, hours, is_finished: has_left }
  })
}

test "a period's totals match the model" (rows: [Row], closing: Hour, policy: Policy<State>) {
  history = build(rows, closing, policy)
  days = Who.all.map(who => live(who, rows, closing, policy))
  for start in -1..=closing {
    for end in -1..=closing {
      by_state = history.totals_between(hour(start), hour(end))
      expect by_state.keys() == history.totals().keys()
      expect tallies_match(by_state, days.flat_map(day => day.runs_between(start, end)))

      for who, timeline in history.timelines {
        own = timeline.totals_between(hour(start), hour(end))
        expect own.keys() == timeline.totals().keys()
        expect tallies_match(own, days[Int(who)].runs_between(start, end))
      }
    }
  }
}

test "head counts match the model" (rows: [Row], closing: Hour, policy: Policy<State>) {
  days = Who.all.map(who => live(who, rows, closing, policy))
  for now, count in build(rows, closing, policy).head_counts(List.filled_by(closing + 1, hour)) {
    for state in State.all {
      expect count.in_state(state) == days.count(day => day.states[now] == state)
    }

    started = Who.all.count(who => rows.any(row => row.who == who and row.at <= now))
    expect count.by_state.values().sum() == started
  }
}

test "clocks match the model" (
  rows: [Row],
  closing: Hour,
  policy: Policy<State>,
  runs_in: List<State>,
  limit: Hour,
) {
  for who, reading in build(rows, closing, policy)
      .read_clocks(StateClock { runs_in, limit: limit * 1h }) {
    expect reading == live(who, rows, closing, policy).reading(runs_in, limit)
  }
}

test "a later closing time doesn't rewrite the past" (
  rows: [Row],
  closing: Hour,
  policy: Policy<State>,
) {
  later = build(rows, 7, policy)
  for who, timeline in build(rows, closing, policy).timelines {
    for i, stay in timeline.stays {
      again = later.timelines[who].stays[i]
      expect if stay.is_finished() { again == stay } else { again.change == stay.change }
    }
  }
}

test "a later closing time doesn't rewrite a period's tallies" (
  rows: [Row],
  closing: Hour,
  policy: Policy<State>,
) {
  (history, later) = (build(rows, closing, policy), build(rows, 7, policy))
  for start in 0..=closing {
    for end in start..=closing {
      first = history.totals_between(hour(start), hour(end))
      for state, totals in later.totals_between(hour(start), hour(end)) {
        expect totals == (first.get(state) else Totals {})
      }
    }
  }
}
