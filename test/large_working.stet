// Runs a million changes over ten years through every call that takes a calendar. Most subjects
// stay in their last state for years, and a few changes are dated in the year 1.

import dwell { Calendar, Change, History, Policy, Span, SpecialDate, StateClock, Week }
import time { Date }
import tzdata

const size = 1_000_000
const days = 3652

data WrongAnswer { about: Text }

fn main() {
  run("one change each", subjects: size, special_every: 40)
  run("many short trails", subjects: 200_000, special_every: 40)
  run("one long trail", subjects: 1, special_every: 40)
  run("every date special", subjects: 200_000, special_every: 1)
}

fn run(shape: Str, subjects: Int, special_every: Int) {
  first = Date { year: 2017, month: 1, day: 1 }.start_of_day()
  year_1 = Date { year: 1, month: 1, day: 1 }.start_of_day()

  // The changes are about five minutes apart, and each subject's come together.
  each_has = size / subjects
  changes = List.filled_by(size, i => Change {
    subject: i / each_has,
    at: if i % 10_000 == 0 { year_1 + i * 1s } else { first + i * 315s },
    state: i % 3,
  })

  closing = first + days * 24h
  start = Clock.monotonic()

  policy = Policy<Int> { simultaneous: :in_list_order, contradictory: :apply }
  history = History.new(changes, closing, policy)
  calendar = desk_calendar(first, special_every)
  totals = history.working_totals(calendar)

  // The first limit is soon reached, and the second is due in a few thousand years.
  for limit in [8h, 8_000_000h] {
    clock = StateClock { runs_in: [0], limit }
    readings = history.read_working_clocks(clock, calendar)
    on_clocks = readings.values().sum(reading => i128(reading.elapsed.micros()))
    if on_clocks != totals[0].all().micros { fail WrongAnswer { about: "clocks" } }

    for subject, timeline in history.timelines {
      reading = timeline.read_working_clock(clock, calendar)
      if reading != readings[subject] or (reading.status is :running(_)) == (reading.due is none) {
        fail WrongAnswer { about: "one subject's clock" }
      }
    }
  }

  for _, timeline in history.timelines {
    in_all = timeline.working_totals(calendar).values().sum(by_state => by_state.all().micros)
    if in_all != calendar.working_time(timeline.started(), closing).micros() {
      fail WrongAnswer { about: "one subject's totals" }
    }
  }

  Console.print("{shape}: {Clock.monotonic() - start}")
}

fn desk_calendar(first: Moment, special_every: Int) -> Calendar {
  day = [Span { start: 9h, end: 12h + 30m }, Span { start: 13h + 30m, end: 18h }]
  week = Week { monday: day, tuesday: day, wednesday: day, thursday: day, friday: day }
  special_dates = List.filled_by(days / special_every, i => SpecialDate {
    date: time.date(first + i * special_every * 24h),
    spans: day[..i % 3],
  })

  Calendar.new(tzdata.load("Europe/London") else panic("London has no zone"), week, special_dates)
}
