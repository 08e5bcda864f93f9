import time { Date }
import ../dwell { Change, History, Policy, Span, Week }

pub fn hour(n: Int) -> Moment { Moment.epoch() + n * 1h }

// Builds a history from (subject, hour, state) rows.
pub fn history_of(rows: [(Str, Int, Str)], closing: Int) -> History<Text, Text> {
  changes = rows.map(((subject, at, state)) => Change<Text, Text> { subject, at: hour(at), state })
  History.new(changes, hour(closing), Policy {
    simultaneous: :in_list_order,
    contradictory: :apply,
  })
}

pub fn date(text: Str) -> Date { Date.parse(text) else panic("a test has a bad date") }

pub fn span(start: Duration, end: Duration) -> Span { Span { start, end } }

// Monday to Friday, from 09:00 to 17:00.
pub fn office_week() -> Week {
  day = [span(9h, 17h)]
  Week { monday: day, tuesday: day, wednesday: day, thursday: day, friday: day }
}
