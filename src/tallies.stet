// What a state's totals hold: numbers of stays, and the time spent in them.

part of dwell

// A number of stays, and the time spent in them.
pub type Tally {
  pub readonly stays: Size = 0,
  // This isn't a Duration, which silently stops at about 36,000 years. A million parcels pass that
  // two weeks after they're delivered.
  pub readonly micros: i128 = 0,
}
  claim 0 <= @micros <= @stays * max_elapsed_micros

// The time in all, or none if it's too long for a Duration.
pub fn Tally.time(self) -> Duration? {
  claim if result is some(time) { time.micros() == @micros } else { @micros > max_duration_micros }

  Duration.checked_from_micros(try Int.of(@micros))
}

pub fn Tally.hours(self) -> F64 { F64(@micros) / F64(1h.micros()) }

// The mean time of a stay, rounded down to a microsecond, or none if there are no stays.
pub fn Tally.mean(self) -> Duration? {
  claim (result is none) == (@stays == 0)
  claim if result is some(mean) {
    mean.micros() * @stays <= @micros < (mean.micros() + 1) * @stays
  }

  if @stays == 0 { none } else { Int(@micros / @stays) * 1us }
}

pub fn Tally.plus(self, other: Tally) -> Tally {
  claim result.stays == @stays + other.stays and result.micros == @micros + other.micros

  stays = Size.of(@stays + other.stays) else panic("there are more stays than memory could hold")
  Tally { stays, micros: @micros + other.micros }
}

// Stays in progress are kept apart, since their lengths aren't known yet.
pub data Visits { finished: Tally = Tally {}, in_progress: Tally = Tally {} }

pub fn Visits.all(self) -> Tally {
  claim result.stays == @finished.stays + @in_progress.stays
  claim result.micros == @finished.micros + @in_progress.micros

  @finished.plus(@in_progress)
}

// The stays in one state.
pub data Totals { first_visits: Visits = Visits {}, returns: Visits = Visits {} }

pub fn Totals.all(self) -> Tally {
  spec parts = [
    @first_visits.finished,
    @first_visits.in_progress,
    @returns.finished,
    @returns.in_progress,
  ]

  claim result.stays == parts.sum(tally => tally.stays)
  claim result.micros == parts.sum(tally => tally.micros)

  @first_visits.all().plus(@returns.all())
}
