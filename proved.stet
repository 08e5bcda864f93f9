// Generic code is proved for the types that it is called with, so this file makes each call with
// the kinds of subject and state that users are likely to have. They can't import it.

import zone { Zone }
import ./dwell { Calendar, Change, History, Policy, SpecialDate, StateClock, Week }

pub type Status = open | waiting | closed
pub data Parcel { carrier: Text, number: Int }
pub type Place = depot(Text) | van(Int) | delivered

pub fn use_a_calendar(
  zone: Zone,
  week: Week,
  special_dates: [SpecialDate],
  from: Moment,
  to: Moment,
) {
  claim never panics
  claim terminates

  calendar = Calendar.new(zone, week, special_dates) catch _ { return }
  _ = calendar.working_time(from, to)
}

pub fn use_with_text(
  changes: [Change<Text, Text>],
  closing: Moment,
  policy: Policy<Text>,
  clock: StateClock<Text>,
  moments: [Moment],
  calendar: Calendar,
) {
  use_every_call(changes, closing, policy, clock, moments, calendar)
}

pub fn use_with_ints(
  changes: [Change<Int, Int>],
  closing: Moment,
  policy: Policy<Int>,
  clock: StateClock<Int>,
  moments: [Moment],
  calendar: Calendar,
) {
  use_every_call(changes, closing, policy, clock, moments, calendar)
}

pub fn use_with_text_and_variants(
  changes: [Change<Text, Status>],
  closing: Moment,
  policy: Policy<Status>,
  clock: StateClock<Status>,
  moments: [Moment],
  calendar: Calendar,
) {
  use_every_call(changes, closing, policy, clock, moments, calendar)
}

pub fn use_with_records_and_variants(
  changes: [Change<Parcel, Place>],
  closing: Moment,
  policy: Policy<Place>,
  clock: StateClock<Place>,
  moments: [Moment],
  calendar: Calendar,
) {
  use_every_call(changes, closing, policy, clock, moments, calendar)
}

fn use_every_call<Subject: Key + Copy + Owned, State: Key + Copy + Owned>(
  changes: [Change<Subject, State>],
  closing: Moment,
  policy: Policy<State>,
  clock: StateClock<State>,
  moments: [Moment],
  calendar: Calendar,
) {
  // The package's other claims are about calls that return, so they'd allow a panic or a hang.
  claim never panics except [dwell.Tally.plus]
  claim terminates

  history = History.new(changes, closing, policy)
  counts = history.head_counts(moments) catch _ { [] }

  // The clock's states can be any at all, including those that nobody stayed in.
  for state in clock.runs_in { _ = counts.map(count => count.in_state(state)) }

  _ = history.read_clocks(clock)
  _ = (history.working_totals(calendar), history.read_working_clocks(clock, calendar))
  for start in moments {
    for end in moments {
      _ = history.totals_between(start, end) catch _ { continue }
      _ = history.working_totals_between(start, end, calendar) catch _ { continue }
      for _, timeline in history.timelines {
        _ = timeline.totals_between(start, end) catch _ { continue }
        _ = timeline.working_totals_between(start, end, calendar) catch _ { continue }
      }
    }
  }

  for _, totals in history.totals() {
    tally = totals.all()
    _ = (tally.time(), tally.hours(), tally.mean())
  }

  for subject, timeline in history.timelines {
    _ = (timeline.totals(), timeline.started(), timeline.current(), timeline.read_clock(clock))
    _ = (timeline.working_totals(calendar), timeline.read_working_clock(clock, calendar))
    for at in moments {
      _ = timeline.state_at(at) catch _ { none }
    }

    for stay in timeline.stays { _ = (stay.elapsed(), stay.is_finished(), stay.is_return()) }
    for stay in timeline.stays { _ = stay.working_time(calendar) }

    // Nothing here needs these lemmas, but citing them has them proved for these types.
    proof {
      dwell.is_in_one_stay(timeline, closing)
      dwell.last_change_wins(changes, closing, policy)
      dwell.previous_is_checked(changes, closing, policy, timeline.current().state)
      dwell.listed_stay_goes_on(changes, closing, policy)
      dwell.previous_is_seen_or_listed(changes, closing, policy)
      dwell.only_first_change_misses_start(changes, closing, policy, 0, timeline.current().state)
      dwell.working_times_add_up(timeline, calendar)
      dwell.periods_add_up(history, calendar, timeline.current().state, closing, closing, closing)
      dwell.own_periods_add_up(
        timeline,
        calendar,
        timeline.current().state,
        closing,
        closing,
        closing,
      )
      dwell.period_is_filled(timeline, calendar, closing, closing)
      dwell.counts_if_present(timeline, closing, closing)
      dwell.due_comes_true(changes, closing, policy, clock, calendar, subject, closing)
    }
  }
}
