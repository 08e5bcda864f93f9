// Compares working time with the slow model in desks.tests.

import dwell { Change, ClockStatus, Span, StateClock, Timeline }
import tzdata
import ./rows { State, Who }
import ../src/helpers { history_of, span, tallies, utc }
import ./desks { Desk, Hours, Tick, step, tick }

test "working time matches the model" (desk: Desk, from: Tick) {
  hours = desk.hours()
  calendar = hours.calendar()
  for to in 0..=80 {
    expect calendar.working_time(tick(from), tick(to)) == hours.working_time(tick(from), tick(to))
    for at in [tick(to) - 1us, tick(to), tick(to) + 1us] {
      expect calendar.working_time(at, at + 1us) == Int(hours.is_working(at)) * 1us
    }
  }
}

test "working time matches the model around real clock changes" {
  // Each of these has an odd change: by seconds, by half an hour, at midnight or by a whole day.
  (name, after) = each(
    ("Europe/London", "1847-01-01"),
    ("Europe/London", "9999-06-01"),
    ("Africa/Monrovia", "1971-01-01"),
    ("Australia/Lord_Howe", "2027-01-01"),
    ("America/Sao_Paulo", "2018-01-01"),
    ("America/Sao_Paulo", "2018-06-01"),
    ("America/Juneau", "1867-01-01"),
  )

  spans: List<Span> = [span(0h, 1m), span(31m, 1h + 45m), span(15h, 16h), span(23h + 7m, 24h)]
  zone = try tzdata.load(name)
  hours = Hours { zone, weekdays: List.filled(7, spans), special_dates: [] }
  change = try zone.next_change(utc("{after} 00:00"))
  (from, to) = (change - 3h, change + 3h)
  expect hours.calendar().working_time(from, to) == hours.working_time(from, to, 1s)
}

data Event { who: Who, at: Tick, state: State }

fn changes_of(events: [Event]) -> List<Change<Who, State>> {
  events.map(event => Change { subject: event.who, at: tick(event.at), state: event.state })
}

test "working totals match the model" (desk: Desk, events: [Event], closing: Tick) {
  hours = desk.hours()
  calendar = hours.calendar()
  history = history_of(changes_of(events), tick(closing))
  by_state = history.working_totals(calendar)
  expect by_state.keys() == history.totals().keys()

  stays = history.timelines.values().flat_map(timeline => timeline.stays)
  for found in tallies(by_state) {
    alike = stays.filter(
      stay => (stay.state, stay.is_return(), stay.is_finished())
        == (found.state, found.is_return, found.is_finished)
    )

    expect found.tally.stays == alike.size
    expect found.tally.time()
      == alike.sum(stay => hours.working_time(stay.since, stay.since + stay.elapsed()))
  }

  for _, timeline in history.timelines {
    whole = hours.working_time(timeline.started(), tick(closing))
    expect timeline.stays.sum(stay => stay.working_time(calendar)) == whole
    expect timeline.working_totals(calendar).values().sum(totals => totals.all().micros)
      == whole.micros()
  }
}

test "a period's working totals match the model, and add up" (
  desk: Desk,
  events: [Event],
  moments: (Tick, Tick, Tick, Tick),
) {
  [start, middle, end, closing] =
    [moments.0, moments.1, moments.2, moments.3].sorted().map(tick) else panic("there are four")
  hours = desk.hours()
  calendar = hours.calendar()
  history = history_of(changes_of(events), closing)
  by_state = history.working_totals_between(start, end, calendar)
  plain = history.totals_between(start, end)
  expect by_state.keys() == history.totals().keys()
  expect tallies(by_state).map(found => (found.state, found.tally.stays))
    == tallies(plain).map(found => (found.state, found.tally.stays))

  for state, totals in by_state {
    var worked = 0s, at = start
    while at < end {
      if hours.is_working(at) {
        worked += history.head_counts([at])[0].in_state(state) * step
      }

      at += step
    }

    expect totals.all().time() == worked
    expect totals.all().micros
      == history.working_totals_between(start, middle, calendar)[state].all().micros
        + history.working_totals_between(middle, end, calendar)[state].all().micros
  }

  for _, timeline in history.timelines {
    own = timeline.working_totals_between(start, end, calendar)
    expect own.values().sum(totals => totals.all().micros)
      == hours.working_time(max(start, timeline.started()), end).micros()
  }
}

// Lives through a timeline one step at a time, and returns the clock's time and when it was
// reached.
fn live(
  timeline: Timeline<State>,
  clock: StateClock<State>,
  hours: Hours,
  until: Moment,
) -> (Duration, Moment?) {
  var shown = 0s, reached: Moment? = none, at = timeline.started()
  loop {
    state = timeline.state_at(min(at, timeline.closing)) else panic("the subject has started")
    is_counting = clock.runs_in.has(state) and hours.is_working(at)
    if reached is none and shown == clock.limit and (shown > 0s or is_counting) { reached = at }
    if at == until { return (shown, reached) }
    if is_counting { shown += step }
    at += step
  }
}

test "working clocks match the model, and their due moments come true" (
  desk: Desk,
  events: [Event],
  closing: Tick,
  runs_in: List<State>,
) {
  hours = desk.hours()
  calendar = hours.calendar()
  known = changes_of(events.filter(event => event.at <= closing))
  history = history_of(known, tick(closing))
  for steps in [0, 1, 2, 5] {
    clock = StateClock { runs_in, limit: steps * step }
    readings = history.read_working_clocks(clock, calendar)
    expect readings.keys() == history.timelines.keys()

    for who, timeline in history.timelines {
      reading = readings[who]
      expect timeline.read_working_clock(clock, calendar) == reading

      (shown, reached) = live(timeline, clock, hours, tick(closing))
      left = clock.limit - shown
      status: ClockStatus = match reached {
        some(at) => :reached(at)
        none => if runs_in.has(timeline.current().state) { :running(left) } else { :paused(left) }
      }

      expect reading.elapsed == shown and reading.status == status

      // Every week has a working step, so the limit is never far off.
      expect (reading.due is not none) == (status is :running(_))
      due = reading.due else continue
      expect live(timeline, clock, hours, due).1 == due
      expect history_of(known, due).read_working_clocks(clock, calendar)[who].status
        == :reached(due)
      expect history_of(known, due - 1us).read_working_clocks(clock, calendar)[who].due == due
    }
  }
}
