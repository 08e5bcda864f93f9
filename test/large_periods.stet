// Makes twelve monthly reports from a year of a million changes, with and without a calendar, for
// all subjects at once and one at a time.

import dwell { Calendar, Change, History, Policy, Span, Totals, Week }
import time { Date }
import tzdata

const size = 1_000_000

data WrongAnswer { about: Text }

fn main() {
  day = [Span { start: 9h, end: 17h }]
  calendar = Calendar.new(tzdata.load("Europe/London") else panic("London has no zone"), Week {
    monday: day,
    tuesday: day,
    wednesday: day,
    thursday: day,
    friday: day,
  })

  run("one change each", subjects: size, calendar)
  run("many short trails", subjects: 200_000, calendar)
  run("one long trail", subjects: 1, calendar)
}

fn run(shape: Str, subjects: Int, calendar: Calendar) {
  edges =
    List.filled_by(13, i => Date { year: 2026 + i / 12, month: i % 12 + 1, day: 1 }.start_of_day())
  (first, closing) = (edges[0], edges[12])

  // Each subject's changes come together, and its last stay runs through every later month.
  each_has = size / subjects
  changes =
    List.filled_by(size, i => Change { subject: i / each_has, at: first + i * 31s, state: i % 3 })
  history = History.new(changes, closing, Policy<Int> {
    simultaneous: :in_list_order,
    contradictory: :apply,
  })

  began = Clock.monotonic()

  plain = List.filled_by(12, i => history.totals_between(edges[i], edges[i + 1]))
  working =
    List.filled_by(12, i => history.working_totals_between(edges[i], edges[i + 1], calendar))
  Console.print("{shape}, at once: {Clock.monotonic() - began}")

  if plain.sum(month => micros(month)) != micros(history.totals()) {
    fail WrongAnswer { about: "the year" }
  }

  if working.sum(month => micros(month)) != micros(history.working_totals(calendar)) {
    fail WrongAnswer { about: "the working year" }
  }

  resumed = Clock.monotonic()
  for i in 0..12 {
    var in_all: i128 = 0, worked: i128 = 0
    for _, timeline in history.timelines {
      in_all += micros(timeline.totals_between(edges[i], edges[i + 1]))
      worked += micros(timeline.working_totals_between(edges[i], edges[i + 1], calendar))
    }

    if in_all != micros(plain[i]) or worked != micros(working[i]) {
      fail WrongAnswer { about: "each subject's month" }
    }
  }

  Console.print("{shape}, one at a time: {Clock.monotonic() - resumed}")
}

fn micros(by_state: Map<Int, Totals>) -> i128 {
  by_state.values().sum(totals => totals.all().micros)
}
