// Runs a million changes over ten years through working totals and working clocks. Most subjects
// stay in their last state for years, and a few changes are dated in the year 1.

import dwell { Calendar, Span, SpecialDate, StateClock }
import time { Date }
import ./common { check, in_list_order, london_desk, micros, size, trails }

const days = 3652

fn main() {
  run("one change each", subjects: size, special_every: 40)
  run("many short trails", subjects: 200_000, special_every: 40)
  run("one long trail", subjects: 1, special_every: 40)
  run("every date special", subjects: 200_000, special_every: 1)
}

fn run(shape: Str, subjects: Int, special_every: Int) {
  first = Date { year: 2017, month: 1, day: 1 }.start_of_day()
  year_1 = Date { year: 1, month: 1, day: 1 }.start_of_day()

  // The changes are about five minutes apart.
  changes = trails(subjects, i => if i % 10_000 == 0 { year_1 + i * 1s } else { first + i * 315s })
  closing = first + days * 24h
  start = Clock.monotonic()

  history = in_list_order(changes, closing)
  calendar = desk_calendar(first, special_every)
  totals = history.working_totals(calendar)

  // The first limit is soon reached, and the second is due in a few thousand years.
  for limit in [8h, 8_000_000h] {
    clock = StateClock { runs_in: [0], limit }
    readings = history.read_working_clocks(clock, calendar)
    on_clocks = readings.values().sum(reading => i128(reading.elapsed.micros()))
    check(on_clocks == totals[0].all().micros, "clocks")

    for subject, timeline in history.timelines {
      reading = timeline.read_working_clock(clock, calendar)
      check(reading == readings[subject], "one subject's clock")
      check((reading.status is :running(_)) == (reading.due is not none), "a due moment")
    }
  }

  for _, timeline in history.timelines {
    whole = calendar.working_time(timeline.started(), closing)
    check(micros(timeline.working_totals(calendar)) == whole.micros(), "one subject's totals")
  }

  Console.print("{shape}: {Clock.monotonic() - start}")
}

fn desk_calendar(first: Moment, special_every: Int) -> Calendar {
  day = [Span { start: 9h, end: 12h + 30m }, Span { start: 13h + 30m, end: 18h }]
  special_dates = List.filled_by(days / special_every, i => SpecialDate {
    date: time.date(first + i * special_every * 24h),
    spans: day[..i % 3],
  })

  london_desk(day, special_dates)
}
