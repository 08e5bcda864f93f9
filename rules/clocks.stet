// What README.md says that a clock shows, for the claims on readings to use.

part of dwell

spec fn StateClock.is_right(
  self,
  reading: Reading,
  timeline: Timeline<State>,
  measure: Measure,
) -> Bool {
  reading.elapsed.micros() == @micros_by(timeline.closing, timeline.stays, measure)
    and match reading.status {
      :reached(at) => at <= timeline.closing and @is_reached_at(at, timeline.stays, measure)
      :running(left) | :paused(left) => left.micros() == @limit.micros() - reading.elapsed.micros()
        and (left > 0s or (reading.elapsed == 0s and @never_counts(timeline.stays, measure)))
        and (reading.status is :running(_)) == @runs_in.has(timeline.current().state)
    }
}

spec fn StateClock.is_right_with_due(
  self,
  reading: WorkingReading,
  timeline: Timeline<State>,
  calendar: Calendar,
) -> Bool {
  opaque

  @is_right(
    Reading { elapsed: reading.elapsed, status: reading.status },
    timeline,
    :working_time(calendar),
  )
    and if reading.status is :running(left) {
      calendar.is_deadline(reading.due, timeline.closing, left)
    } else {
      reading.due is none
    }
}

// The clock shows its limit at this moment, and didn't before. Every clock shows zero until it
// counts, so that limit is reached when it first does.
spec fn StateClock.is_reached_at(self, at: Moment, stays: [Stay<State>], measure: Measure) -> Bool {
  @micros_by(at, stays, measure) == @limit.micros()
    and if @limit > 0s {
      every earlier: Moment {
        if earlier < at { @micros_by(earlier, stays, measure) < @limit.micros() }
      }
    } else {
      @counts(at, stays, measure) and every earlier: Moment {
        if earlier < at { not @counts(earlier, stays, measure) }
      }
    }
}

// The subject is in one of the clock's states at this moment, and the moment counts.
spec fn StateClock.counts(self, at: Moment, stays: [Stay<State>], measure: Measure) -> Bool {
  measure.counts(at) and any stay in stays { @runs_in.has(stay.state) and stay.covers(at) }
}

spec fn StateClock.never_counts(self, stays: [Stay<State>], measure: Measure) -> Bool {
  every at: Moment { not @counts(at, stays, measure) }
}

// How much of the time before a moment was spent in the clock's states, and counts.
spec fn StateClock.micros_by(self, at: Moment, stays: [Stay<State>], measure: Measure) -> Int {
  stays.sum(stay => if @runs_in.has(stay.state) { stay.micros_before(at, measure) } else { 0 })
}

spec fn Stay.micros_before(self, at: Moment, measure: Measure) -> Int {
  measure.micros(@since, min(at, @end.moment()))
}
