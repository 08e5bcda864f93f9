// What the tests in src/ and tests/ share.

import time { Date }
import tzdata
import zone { Zone }
import ../dwell {
  Calendar, Change, Contradictory, History, Policy, Simultaneous, Span, SpecialDate, Tally, Totals,
  Week,
}

pub fn hour(n: Int) -> Moment { Moment.epoch() + n * 1h }

pub fn change(subject: Str, at: Moment, state: Str, previous: Str? = none) -> Change<Text, Text> {
  Change { subject, at, state, previous }
}

// `History.new`, with the policy that most tests use as its default.
pub fn history_of<Subject: Key + Copy + Owned, State: Key + Copy + Owned>(
  changes: [Change<Subject, State>],
  closing: Moment,
  simultaneous: Simultaneous<State> = :in_list_order,
  contradictory: Contradictory = :apply,
) -> History<Subject, State> {
  History.new(changes, closing, Policy { simultaneous, contradictory })
}

pub data LabeledTally<State: Key + Copy + Owned> {
  state: State,
  is_return: Bool,
  is_finished: Bool,
  tally: Tally,
}

// Each state's four tallies, with first visits before returns, and finished stays first in each.
pub fn tallies<State: Key + Copy + Owned>(
  by_state: Map<State, Totals>,
) -> List<LabeledTally<State>> {
  var found = List<LabeledTally<State>>()
  for state, totals in by_state {
    for (is_return, visits) in [(false, totals.first_visits), (true, totals.returns)] {
      for (is_finished, tally) in [(true, visits.finished), (false, visits.in_progress)] {
        found.push(LabeledTally { state, is_return, is_finished, tally })
      }
    }
  }

  found
}

// Open from Friday afternoon, waiting from Saturday, and open again from Sunday to Monday morning.
pub fn weekend_ticket() -> History<Text, Text> {
  history_of(
    [
      change("ticket", london("2027-01-08 16:00"), "open"),
      change("ticket", london("2027-01-09 10:00"), "waiting"),
      change("ticket", london("2027-01-10 12:00"), "open"),
    ],
    closing: london("2027-01-11 11:00"),
  )
}

pub fn date(text: Str) -> Date { Date.parse(text) else panic("a test has a bad date") }

pub fn span(start: Duration, end: Duration) -> Span { Span { start, end } }

// Monday to Friday, from 09:00 to 17:00.
pub fn office_week() -> Week {
  day = [span(9h, 17h)]
  Week { monday: day, tuesday: day, wednesday: day, thursday: day, friday: day }
}

// Five shifts from 22:00 to 06:00, which begin on Monday to Friday.
pub fn night_week() -> Week {
  (morning, evening) = (span(0h, 6h), span(22h, 24h))
  both = [morning, evening]
  Week {
    monday: [evening],
    tuesday: both,
    wednesday: both,
    thursday: both,
    friday: both,
    saturday: [morning],
  }
}

pub fn london_zone() -> Zone {
  tzdata.load("Europe/London") else panic("London has no zone")
}

// An office in London that works `office_week()`.
pub fn office(special_dates: [SpecialDate] = []) -> Calendar {
  Calendar.new(london_zone(), office_week(), special_dates)
}

// These two read a time such as "2027-01-08 16:00".
pub fn utc(text: Str) -> Moment { moment_in(Zone.new_utc(), text) }
pub fn london(text: Str) -> Moment { moment_in(london_zone(), text) }

fn moment_in(place: Zone, text: Str) -> Moment {
  :unique(at) = zone.parse("%F %R", text)?.moment_in(place) else panic("a test has a bad time")
  at
}
