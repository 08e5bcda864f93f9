// How much time counts, with or without a calendar, for the rules of totals and clocks to use.

part of dwell

spec fn Measure.counts(self, at: Moment) -> Bool {
  if self is :working_time(calendar) { calendar.is_working(at) }
}

// How much of the time from one moment up to another counts.
spec fn Measure.micros(self, from: Moment, to: Moment) -> Int {
  match self {
    :all_time => max(to.micros() - from.micros(), 0)
    :working_time(calendar) => calendar.working_micros(from, to)
  }
}
