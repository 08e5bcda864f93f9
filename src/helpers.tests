import time { Date }
import tzdata
import zone { Zone }
import ../dwell {
  Calendar, Change, Contradictory, History, Policy, Simultaneous, Span, SpecialDate, Week,
}

pub fn hour(n: Int) -> Moment { Moment.epoch() + n * 1h }

// Builds a history from (subject, hour, state) rows.
pub fn history_of(rows: [(Str, Int, Str)], closing: Int) -> History<Text, Text> {
  changes = rows.map(((subject, at, state)) => Change<Text, Text> { subject, at: hour(at), state })
  History.new(changes, hour(closing), Policy {
    simultaneous: :in_list_order,
    contradictory: :apply,
  })
}

// Builds the history of one subject, "ticket", from (moment, state) rows.
pub fn ticket(rows: [(Moment, Str)], closing: Moment) -> History<Text, Text> {
  changes = rows.map(((at, state)) => Change<Text, Text> { subject: "ticket", at, state })
  History.new(changes, closing, Policy { simultaneous: :in_list_order, contradictory: :apply })
}

// Builds the history of one subject, "ticket", from (hour, previous, state) rows, up to 18:00.
pub fn day_of(
  rows: [(Int, Str?, Str)],
  simultaneous: Simultaneous<Text> = :in_list_order,
  contradictory: Contradictory = :apply,
) -> History<Text, Text> {
  changes = rows.map(((at, previous, state)) => Change<Text, Text> {
    subject: "ticket",
    at: hour(at),
    state,
    previous,
  })

  History.new(changes, hour(18), Policy { simultaneous, contradictory })
}

// Open from Friday afternoon, waiting from Saturday, and open again from Sunday to Monday morning.
pub fn weekend_ticket() -> History<Text, Text> {
  ticket(
    [
      (london("2027-01-08 16:00"), "open"),
      (london("2027-01-09 10:00"), "waiting"),
      (london("2027-01-10 12:00"), "open"),
    ],
    closing: london("2027-01-11 11:00"),
  )
}

pub fn date(text: Str) -> Date { Date.parse(text) else panic("a test has a bad date") }

pub fn span(start: Duration, end: Duration) -> Span { Span { start, end } }

// Monday to Friday, from 09:00 to 17:00.
pub fn office_week() -> Week {
  day = [span(9h, 17h)]
  Week { monday: day, tuesday: day, wednesday: day, thursday: day, friday: day }
}

pub fn london_zone() -> Zone {
  tzdata.load("Europe/London") else panic("London has no zone")
}

// The calendar of the ticket's cases.
pub fn office(special_dates: [SpecialDate] = []) -> Calendar {
  Calendar.new(london_zone(), office_week(), special_dates)
}

// These two read a time such as "2027-01-08 16:00".
pub fn utc(text: Str) -> Moment { moment_in(Zone.new_utc(), text) }
pub fn london(text: Str) -> Moment { moment_in(london_zone(), text) }

fn moment_in(place: Zone, text: Str) -> Moment {
  :unique(at) = zone.parse("%F %R", text)?.moment_in(place) else panic("a test has a bad time")
  at
}
