import ../dwell { Change, History, Policy }

pub fn hour(n: Int) -> Moment { Moment.epoch() + n * 1h }

// Builds a history from (subject, hour, state) rows.
pub fn history_of(rows: [(Str, Int, Str)], closing: Int) -> History<Text, Text> {
  changes = rows.map(((subject, at, state)) => Change<Text, Text> { subject, at: hour(at), state })
  History.new(changes, hour(closing), Policy {
    simultaneous: :in_list_order,
    contradictory: :apply,
  })
}
