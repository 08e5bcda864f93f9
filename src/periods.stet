// Totals for one period, such as a month. src/totals.stet does the adding up.

part of dwell

// The same states as `totals()`, with each stay cut to the period from `start` up to `end`.
pub fn Timeline.totals_between(self, start: Moment, end: Moment) -> Map<State, Totals>
    fails AfterClosing {
  claim fails == (start > @closing or end > @closing)
  claim if fails AfterClosing(late) { late.is_about(start, end, @closing) }
  claim if succeeds { @has_totals(result, :period(start, end), :all_time) }

  @totals_by(Scope.between(start, end, @closing), :all_time)
}

// The same stays as `totals_between(start, end)`, with only their working time.
pub fn Timeline.working_totals_between(
  self,
  start: Moment,
  end: Moment,
  calendar: Calendar,
) -> Map<State, Totals> fails AfterClosing {
  claim fails == (start > @closing or end > @closing)
  claim if fails AfterClosing(late) { late.is_about(start, end, @closing) }
  claim if succeeds {
    @has_totals(result, :period(start, end), :working_time(calendar))
  }

  @totals_by(Scope.between(start, end, @closing), :working_time(calendar))
}

// The same states as `totals()`, with each stay cut to the period from `start` up to `end`.
pub fn History.totals_between(self, start: Moment, end: Moment) -> Map<State, Totals>
    fails AfterClosing {
  claim fails == (start > @closing or end > @closing)
  claim if fails AfterClosing(late) { late.is_about(start, end, @closing) }
  claim if succeeds { @has_totals(result, :period(start, end), :all_time) }

  @totals_by(Scope.between(start, end, @closing), :all_time)
}

// The same stays as `totals_between(start, end)`, with only their working time.
pub fn History.working_totals_between(
  self,
  start: Moment,
  end: Moment,
  calendar: Calendar,
) -> Map<State, Totals> fails AfterClosing {
  claim fails == (start > @closing or end > @closing)
  claim if fails AfterClosing(late) { late.is_about(start, end, @closing) }
  claim if succeeds {
    @has_totals(result, :period(start, end), :working_time(calendar))
  }

  @totals_by(Scope.between(start, end, @closing), :working_time(calendar))
}

// Which part of a history a total covers. A period includes its start and not its end.
type Scope = whole_history | period(Moment, Moment)

// Either moment may be the late one, since a period can end before it starts.
fn Scope.between(start: Moment, end: Moment, closing: Moment) -> Scope fails AfterClosing {
  if start > closing { fail AfterClosing { at: start, closing } }
  if end > closing { fail AfterClosing { at: end, closing } }
  :period(start, end)
}

// When the part of a stay that's in scope begins and how it ends, or none if there's no such part.
fn Scope.cut<State: Key + Copy + Owned>(self, stay: Stay<State>) -> (Moment, End)? {
  claim (result is not none) == @has(stay)
  claim if result is some((_, cut_end)) { (cut_end is :finished(_)) == @sees_finish(stay) }

  :period(start, end) = self else return (stay.since, stay.end)
  since = max(stay.since, start)
  if since >= min(stay.end.moment(), end) { return none }

  // A stay that outlasts the period was still in progress at its end.
  (since, if stay.end.moment() > end { :in_progress(end) } else { stay.end })
}
