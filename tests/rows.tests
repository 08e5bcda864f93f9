// Changes for generated tests. There are few subjects, states and hours, so that they often
// collide.

import dwell { Change, History, Policy }
import ../src/helpers { hour }

pub type Who = ann | bob
pub type State = open | held | done
pub type Hour = Int where 0 <= it <= 7
pub data Row { who: Who, at: Hour, state: State, previous: State? }

pub fn build(rows: [Row], closing: Hour, policy: Policy<State>) -> History<Who, State> {
  changes = rows.map(row => Change {
    subject: row.who,
    at: hour(row.at),
    state: row.state,
    previous: row.previous,
  })

  History.new(changes, hour(closing), policy)
}
