// Checks README.md's advice on a log that has retries, or is in no order.

import dwell { Contradictory, Policy, Simultaneous }
import random
import ./rows { Row, State, Who, build }

fn final_state(rows: [Row], simultaneous: Simultaneous<State>) -> State {
  build(rows, 7, Policy { simultaneous, contradictory: :apply }).timelines[:ann].current().state
}

test "a late retry, or a swap, misleads list order but not state order" {
  hold = Row { who: :ann, at: 1, state: :held, previous: :open }
  finish = Row { who: :ann, at: 1, state: :done, previous: :held }
  rows: List<Row> = each([hold, finish, hold], [finish, hold])
  expect final_state(rows, :in_list_order) == :held
  expect final_state(rows, :in_state_order([:open, :held, :done])) == :done
}

test "with every state in order, retries and shuffling change no stay" (rows: [Row], seed: u64) {
  // Three moments make many changes simultaneous.
  crowded = rows.map(row => Row { ..row, at: row.at % 3 })
  var rng = random.new(seed)
  var jumbled = crowded + crowded.filter(_ => rng.chance(0.5))
  rng.shuffle(edit jumbled)

  policy = Policy<State> {
    simultaneous: :in_state_order([:open, :held, :done]),
    contradictory: each(Contradictory.all),
  }

  for who in Who.all {
    expect stays_of(who, jumbled, policy) == stays_of(who, crowded, policy)
  }
}

fn stays_of(who: Who, rows: [Row], policy: Policy<State>) -> List<(State, Moment)> {
  history = build(rows, 7, policy)
  timeline = history.timelines.get(who) else return []
  timeline.stays.map(stay => (stay.state, stay.since))
}
