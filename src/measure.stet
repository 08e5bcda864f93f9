// Which time counts toward a total or a clock.

part of dwell

type Measure = all_time | working_time(read Calendar)

fn Measure.length<State: Key + Copy + Owned>(self, stay: Stay<State>) -> Duration {
  match self {
    :all_time => stay.elapsed()
    :working_time(calendar) => stay.working_time(calendar)
  }
}

// When a clock that had `left` to go as a stay began reaches its limit, given that the stay is long
// enough. That's only none for a limit of zero, in a stay that has no working moment.
fn Measure.reached_in<State: Key + Copy + Owned>(
  self,
  stay: Stay<State>,
  left: Duration,
) -> Moment? {
  :working_time(calendar) = self else return stay.since + left
  at = try calendar.deadline(stay.since, left)
  is_in_stay = if stay.is_finished() { at < stay.end.moment() } else { at <= stay.end.moment() }
  if left > 0s or is_in_stay { at } else { none }
}
