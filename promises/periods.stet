// What a reader of a period's totals can count on, said of the public calls.

part of dwell

// Where one period ends as another begins, a state's times in the two add up to its time in the
// period that spans both.
pub proof fn periods_add_up<Subject: Key + Copy + Owned, State: Key + Copy + Owned>(
  history: History<Subject, State>,
  calendar: Calendar,
  state: State,
  start: Moment,
  middle: Moment,
  end: Moment,
) {
  claim if start <= middle <= end
      and history.totals_between(start, middle) returns first
      and history.totals_between(middle, end) returns second
      and history.totals_between(start, end) returns both {
    micros_in_state(first, state) + micros_in_state(second, state) == micros_in_state(both, state)
  } by {
    timelines_split(history.timelines.values(), state, start, middle, end, :all_time)
  }

  claim if start <= middle <= end
      and history.working_totals_between(start, middle, calendar) returns first
      and history.working_totals_between(middle, end, calendar) returns second
      and history.working_totals_between(start, end, calendar) returns both {
    micros_in_state(first, state) + micros_in_state(second, state) == micros_in_state(both, state)
  } by {
    timelines_split(history.timelines.values(), state, start, middle, end, :working_time(calendar))
  }
}

// The same goes for one subject.
pub proof fn own_periods_add_up<State: Key + Copy + Owned>(
  timeline: Timeline<State>,
  calendar: Calendar,
  state: State,
  start: Moment,
  middle: Moment,
  end: Moment,
) {
  claim if start <= middle <= end
      and timeline.totals_between(start, middle) returns first
      and timeline.totals_between(middle, end) returns second
      and timeline.totals_between(start, end) returns both {
    micros_in_state(first, state) + micros_in_state(second, state) == micros_in_state(both, state)
  } by {
    stays_split(timeline.stays, state, start, middle, end, :all_time)
  }

  claim if start <= middle <= end
      and timeline.working_totals_between(start, middle, calendar) returns first
      and timeline.working_totals_between(middle, end, calendar) returns second
      and timeline.working_totals_between(start, end, calendar) returns both {
    micros_in_state(first, state) + micros_in_state(second, state) == micros_in_state(both, state)
  } by {
    stays_split(timeline.stays, state, start, middle, end, :working_time(calendar))
  }
}

// A subject's times in a period add up to the part of the period from its first change on, or to
// that part's working time.
pub proof fn period_is_filled<State: Key + Copy + Owned>(
  timeline: Timeline<State>,
  calendar: Calendar,
  start: Moment,
  end: Moment,
) {
  spec from = max(start, timeline.started())

  claim if timeline.totals_between(start, end) returns totals {
    micros_in_all(totals) == max(end.micros() - from.micros(), 0)
  } by {
    first_stays_fill(timeline, start, end, :all_time, timeline.stays.size)
  }

  claim if timeline.working_totals_between(start, end, calendar) returns totals {
    micros_in_all(totals) == calendar.working_time(from, end).micros()
  } by {
    first_stays_fill(timeline, start, end, :working_time(calendar), timeline.stays.size)
  }
}

// The stays that a period's totals count are those that the subject was in at some moment of it.
pub proof fn counts_if_present<State: Key + Copy + Owned>(
  timeline: Timeline<State>,
  start: Moment,
  end: Moment,
) {
  claim if end <= timeline.closing {
    every stay in timeline.stays {
      Scope.period(start, end).has(stay) == any at: Moment { start <= at < end and stay.covers(at) }
    }
  }
}
