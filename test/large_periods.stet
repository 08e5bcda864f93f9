// Makes twelve monthly reports from a year of a million changes, with and without a calendar, for
// all subjects at once and one at a time.

import dwell { Calendar, Span }
import time { Date }
import ./common { check, in_list_order, london_desk, micros, size, trails }

fn main() {
  calendar = london_desk([Span { start: 9h, end: 17h }])
  run("one change each", subjects: size, calendar)
  run("many short trails", subjects: 200_000, calendar)
  run("one long trail", subjects: 1, calendar)
}

fn run(shape: Str, subjects: Int, calendar: Calendar) {
  edges =
    List.filled_by(13, i => Date { year: 2026 + i / 12, month: i % 12 + 1, day: 1 }.start_of_day())
  (first, closing) = (edges[0], edges[12])

  // Each subject's last stay runs through every later month.
  history = in_list_order(trails(subjects, i => first + i * 31s), closing)
  began = Clock.monotonic()

  plain = List.filled_by(12, i => history.totals_between(edges[i], edges[i + 1]))
  working =
    List.filled_by(12, i => history.working_totals_between(edges[i], edges[i + 1], calendar))
  Console.print("{shape}, at once: {Clock.monotonic() - began}")

  check(plain.sum(micros) == micros(history.totals()), "the year")
  check(working.sum(micros) == micros(history.working_totals(calendar)), "the working year")

  resumed = Clock.monotonic()
  for i in 0..12 {
    var in_all: i128 = 0, worked: i128 = 0
    for _, timeline in history.timelines {
      in_all += micros(timeline.totals_between(edges[i], edges[i + 1]))
      worked += micros(timeline.working_totals_between(edges[i], edges[i + 1], calendar))
    }

    check(in_all == micros(plain[i]) and worked == micros(working[i]), "each subject's month")
  }

  Console.print("{shape}, one at a time: {Clock.monotonic() - resumed}")
}
