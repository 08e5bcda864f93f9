// Which moments are working time, in a zone whose clocks change.

part of dwell

// A Date's range, the years 0 to 9999, in days from 1 January 1970.
const first_day = -719_528
const last_day = 2_932_896

const first_moment = Moment.epoch() - (1 << 59) * 1us

// A local time that no clock gets to.
const end_of_time = 1 << 60

// Working hours in a time zone. Making one goes through every clock change up to the year 9999,
// which takes a few milliseconds, so keep it. A question then costs the same however long a time it
// covers.
pub type Calendar {
  weekly: Weekly,
  // These divide up all of time, oldest first.
  periods: List<Period>,
}

// A stretch of time with one pace, which lasts until the next period. `worked` is the working
// microseconds before it.
data Period { since: Moment, worked: Int, pace: Pace }

// None of the time is working time, all of it is, or it follows the week at this offset from UTC.
type Pace = idle | busy | weekly(OffsetSeconds)

pub fn Calendar.new(zone: Zone, week: Week, special_dates: [SpecialDate] = []) -> Calendar
    fails CalendarError {
  check_hours(week, special_dates)
  weekly = Weekly.new(week)
  in_order = special_dates.sorted_by(special => special.date.day_number())

  var periods = List<Period>(), since = first_moment, worked = 0
  loop {
    offset = zone.offset_at(since).seconds
    (pace, local_end) = pace_at(local_micros(since, offset), offset, in_order)
    periods.push(Period { since, worked, pace })

    clock_change = zone.next_change(since)?.micros() else end_of_time
    end = Moment.checked_from_micros(min(local_end - offset * 1_000_000, clock_change)) else break
    worked += pace.worked_by(end, weekly) - pace.worked_by(since, weekly)
    since = end
  }

  Calendar { weekly, periods }
}

fn local_micros(at: Moment, offset: OffsetSeconds) -> LocalMicros {
  at.micros() + offset * 1_000_000
}

// The pace at a local time, and the local time up to which it holds if the clocks don't change.
fn pace_at(
  local: LocalMicros,
  offset: OffsetSeconds,
  in_order: [SpecialDate],
) -> (Pace, LocalMicros) {
  day = local.floor_div(day_micros)
  if day < first_day { return (:idle, first_day * day_micros) }
  if day > last_day { return (:idle, end_of_time) }

  past = in_order.partition_point(special => special.date.day_number() < day)
  next = in_order.get(past) else return (:weekly(offset), (last_day + 1) * day_micros)
  midnight = next.date.day_number() * day_micros
  if local < midnight { return (:weekly(offset), midnight) }

  time_of_day = (local - midnight) * 1us
  pace: Pace = if next.spans.any(span => span.covers(time_of_day)) { :busy } else { :idle }
  (pace, midnight + next_edge(next.spans, time_of_day).micros())
}

// The first later time of day at which a span starts or ends, or else the end of the day.
fn next_edge(spans: [Span], time_of_day: Duration) -> Duration {
  var edge = 24h
  for span in spans {
    if span.start > time_of_day { edge = min(edge, span.start) }
    if span.end > time_of_day { edge = min(edge, span.end) }
  }

  edge
}

// A count of working microseconds at this pace. Only the difference between two means anything.
fn Pace.worked_by(self, at: Moment, weekly: Weekly) -> Int {
  match self {
    :idle => 0
    :busy => at.micros()
    :weekly(offset) => weekly.worked_by(local_micros(at, offset))
  }
}

// The working time between two moments, which is zero if the second isn't later.
pub fn Calendar.working_time(self, from: Moment, to: Moment) -> Duration {
  if to <= from { 0s } else { (@worked_by(to) - @worked_by(from)) * 1us }
}

// The working microseconds before a moment.
fn Calendar.worked_by(self, at: Moment) -> Int {
  period = @periods[@periods.partition_point(period => period.since <= at) - 1]
  period.worked
    + (period.pace.worked_by(at, @weekly) - period.pace.worked_by(period.since, @weekly))
}

// The first moment by which this much working time has passed since `from`, or for 0s, the first
// working moment from then on. It's none if the working time ends first.
fn Calendar.deadline(self, from: Moment, left: Limit) -> Moment? {
  worked = @worked_by(from)
  if left == 0s { return @moment_of(worked) }

  // The end of the last microsecond may be long before the start of the next.
  last = try @moment_of(worked + left.micros() - 1)
  last + 1us
}

// The working moment that has this many working microseconds before it, if there is one.
fn Calendar.moment_of(self, worked: Int) -> Moment? {
  period = @periods[@periods.partition_point(period => period.worked <= worked) - 1]
  count = period.pace.worked_by(period.since, @weekly) + (worked - period.worked)
  match period.pace {
    // The search passes over every idle period but the last, which has no end.
    :idle => none
    :busy => Moment.epoch() + count * 1us
    :weekly(offset) => Moment.epoch() + (@weekly.moment_of(count) - offset * 1_000_000) * 1us
  }
}
