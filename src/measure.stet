// Which time counts toward a total or a clock.

part of dwell

type Measure = all_time | working_time(read Calendar)

fn Measure.between(self, from: Moment, to: Moment) -> Duration {
  proved require from <= to
  claim result.micros() == @micros(from, to) and 0s <= result <= to - from

  match self {
    :all_time => to - from
    :working_time(calendar) => calendar.working_time(from, to)
  }
}

fn Measure.length<State: Key + Copy + Owned>(self, stay: Stay<State>) -> Duration {
  claim result.micros() == @micros(stay.since, stay.end.moment()) and 0s <= result <= stay.elapsed()

  @between(stay.since, stay.end.moment())
}

// When a clock that had `left` to go as a stay began reaches its limit, given that the stay is long
// enough. That's only none for a limit of zero, in a stay that has no working moment.
fn Measure.reached_in<State: Key + Copy + Owned>(
  self,
  stay: Stay<State>,
  left: Duration,
) -> Moment? {
  claim if 0 < left.micros() <= @micros(stay.since, stay.end.moment()) {
    result is some(at)
      and stay.since < at <= stay.end.moment()
      and @micros(stay.since, at) == left.micros()
      and every earlier: Moment {
        if earlier < at { @micros(stay.since, earlier) < left.micros() }
      }
  }

  claim if left == 0s and stay.covers(stay.since) {
    if result is some(at) {
      stay.covers(at) and @counts(at) and @micros(stay.since, at) == 0 and every earlier: Moment {
        if stay.since <= earlier < at { not @counts(earlier) }
      }
    } else {
      @micros(stay.since, stay.end.moment()) == 0
        and every at: Moment { not (stay.covers(at) and @counts(at)) }
    }
  }

  :working_time(calendar) = self else return stay.since + left
  at = try calendar.deadline(stay.since, left)
  is_in_stay = if stay.is_finished() { at < stay.end.moment() } else { at <= stay.end.moment() }
  if left > 0s or is_in_stay { at } else { none }
}
