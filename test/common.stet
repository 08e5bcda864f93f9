// What the three large programs share. This has no main, so it isn't run as a script.

import dwell { Calendar, Change, History, Policy, Span, SpecialDate, Totals, Week }
import tzdata

// The number of changes in each run.
pub const size = 1_000_000

pub data WrongAnswer { about: Text }

pub fn check(is_right: Bool, about: Str) {
  if not is_right { fail WrongAnswer { about } }
}

// Changes that go through three states in turn, with each subject's together. `at` gives the moment
// of the change at each position.
pub fn trails(subjects: Int, at: fn(Int) -> Moment) -> List<Change<Int, Int>> {
  each_has = size / subjects
  List.filled_by(size, i => Change { subject: i / each_has, at: at(i), state: i % 3 })
}

pub fn in_list_order(changes: [Change<Int, Int>], closing: Moment) -> History<Int, Int> {
  History.new(changes, closing, Policy { simultaneous: :in_list_order, contradictory: :apply })
}

// A calendar in London, with these spans from Monday to Friday.
pub fn london_desk(day: List<Span>, special_dates: [SpecialDate] = []) -> Calendar {
  week = Week { monday: day, tuesday: day, wednesday: day, thursday: day, friday: day }
  Calendar.new(tzdata.load("Europe/London") else panic("London has no zone"), week, special_dates)
}

// The time in all states together.
pub fn micros(by_state: Map<Int, Totals>) -> i128 {
  by_state.values().sum(totals => totals.all().micros)
}
