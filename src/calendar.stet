// Which moments are working time, in a zone whose clocks change.

part of dwell

// A Date's range, the years 0 to 9999, in days from 1 January 1970.
const first_day = -719_528
const last_day = 2_932_896

// Working hours in a time zone. Making one goes through every clock change up to the year 9999,
// which takes about 5 ms and 0.6 MB with summer time, so keep it and share it. A question then
// costs the same however long a time it covers.
pub type Calendar {
  weekly: Weekly,
  // These divide up all of time, oldest first.
  stretches: List<Stretch>,
}
  claim @stretches.size > 0 and @stretches[0].since == first_moment and @stretches[0].worked == 0
  claim @stretches[@stretches.size - 1].pace is :idle
  claim are_joined(@stretches, @weekly)

// A stretch of time with one pace, which lasts until the next begins. `worked` is the working
// microseconds before it.
data Stretch { since: Moment, worked: Int, pace: Pace }

// None of the time is working time, all of it is, or it follows the week at this offset from UTC.
type Pace = idle | busy | weekly(OffsetSeconds)

pub fn Calendar.new(zone: Zone, week: Week, special_dates: [SpecialDate] = []) -> Calendar
    fails CalendarError {
  spec hours = Hours { week, special_dates }

  claim succeeds == hours.are_valid()
  claim if fails CalendarError(error) { hours.have(error) }
  claim if succeeds {
    every at: Moment { result.is_working(at) == hours.cover(at, zone) }
  }

  check_hours(week, special_dates)
  weekly = Weekly.new(week)
  in_order = special_dates.sorted_by(special => special.date.day_number())

  var stretches = List<Stretch>(), since = first_moment, worked = 0
  loop {
    // The stretches so far reach from the first moment up to `since`, and `worked` is their total.
    invariant are_joined(stretches, weekly)
    invariant every stretch in stretches { stretch.since < since }
    invariant if stretches.size == 0 {
      since == first_moment and worked == 0
    } else {
      stretches[0].since == first_moment
        and stretches[0].worked == 0
        and worked == stretches[stretches.size - 1].count(since.micros(), weekly)
    }

    // Each one's pace is right for all of its moments.
    invariant every at: Moment {
      every i, stretch in stretches {
        if at < since and is_in_stretch(at.micros(), stretches, i) {
          stretch.pace.covers(at.micros(), weekly) == hours.cover(at, zone)
        }
      }
    }

    decreases end_of_time - since.micros()

    offset = zone.offset_at(since).seconds
    (pace, local_end) = pace_at(local_micros(since, offset), offset, in_order, proof_only(hours))
    stretches.push(Stretch { since, worked, pace })

    // A stretch ends when the pace or the zone's offset changes.
    clock_change = zone.next_change(since)?.micros() else end_of_time
    end = Moment.checked_from_micros(min(utc_micros(local_end, offset), clock_change)) else break
    proof pace_rises(pace, weekly, since.micros(), end.micros())
    worked += pace.worked_by(end, weekly) - pace.worked_by(since, weekly)
    since = end
  }

  calendar = Calendar { weekly, stretches }
  prove every at: Moment { calendar.is_working(at) == hours.cover(at, zone) } by {
    spec i = calendar.stretches.partition_point(stretch => stretch.since <= at) - 1
    stretch_covers(calendar, i, at.micros())
  }

  calendar
}

// What a clock at this offset shows at a moment.
fn local_micros(at: Moment, offset: OffsetSeconds) -> LocalMicros {
  at.micros() + offset * second_micros
}

// When a clock at this offset shows a local time. That may be outside a Moment's range.
fn utc_micros(local: LocalMicros, offset: OffsetSeconds) -> Int { local - offset * second_micros }

// The pace at a local time, and the local time up to which it holds if the clocks don't change.
fn pace_at(
  local: LocalMicros,
  offset: OffsetSeconds,
  in_order: [SpecialDate],
  hours: ProofOnly<Hours>,
) -> (Pace, LocalMicros) {
  proved require hours.are_valid() and is_permutation(in_order, hours.special_dates)
  proved require in_order.sorted((a, b) => time.epoch_day(a.date) < time.epoch_day(b.date))
  proved require local < end_of_time
  claim local < result.1 and hours.go_at(result.0, local, result.1)

  claim if result.0 is :weekly(kept) { kept == offset }
  claim result.0 is :idle or result.1 <= (last_day + 1) * day_micros

  day = local.floor_div(day_micros)
  if day < first_day { return (:idle, first_day * day_micros) }
  if day > last_day { return (:idle, end_of_time) }

  past = in_order.partition_point(special => special.date.day_number() < day)
  next = in_order.get(past) else return (:weekly(offset), (last_day + 1) * day_micros)
  midnight = next.date.day_number() * day_micros
  if local < midnight { return (:weekly(offset), midnight) }

  time_of_day = (local - midnight) * 1us
  pace: Pace = if next.spans.any(span => span.covers(time_of_day)) { :busy } else { :idle }
  (pace, midnight + next_edge(next.spans, time_of_day).micros())
}

// The first later time of day at which a span starts or ends, or else the end of the day.
fn next_edge(spans: [Span], time_of_day: Duration) -> Duration {
  proved require time_of_day < 24h
  claim time_of_day < result <= 24h
  claim every span in spans {
    not time_of_day < span.start < result and not time_of_day < span.end < result
  }

  var edge = 24h
  for span in spans {
    if span.start > time_of_day { edge = min(edge, span.start) }
    if span.end > time_of_day { edge = min(edge, span.end) }
  }

  edge
}

// A count of working microseconds at this pace. Only the difference between two means anything.
fn Pace.worked_by(self, at: Moment, weekly: Weekly) -> Int {
  claim result == @count(at.micros(), weekly) and -max_worked_micros <= result <= max_worked_micros

  match self {
    :idle => 0
    :busy => at.micros()
    :weekly(offset) => weekly.worked_by(local_micros(at, offset))
  }
}

// The working time between two moments, which is zero if the second isn't later.
pub fn Calendar.working_time(self, from: Moment, to: Moment) -> Duration {
  claim result.micros() == @working_micros(from, to)
  claim 0 <= result.micros() <= max(to.micros() - from.micros(), 0)

  if to <= from { 0s } else { (@worked_by(to) - @worked_by(from)) * 1us }
}

// The working microseconds before a moment.
fn Calendar.worked_by(self, at: Moment) -> Int {
  claim result == @count(at.micros()) and 0 <= result <= max_elapsed_micros

  i = @stretches.partition_point(stretch => stretch.since <= at) - 1
  stretch = @stretches[i]
  proof stretch_counts(self, i, at.micros())
  stretch.worked
    + (stretch.pace.worked_by(at, @weekly) - stretch.pace.worked_by(stretch.since, @weekly))
}

// The first moment by which this much working time has passed since `from`, or for 0s, the first
// working moment from then on. It's none if the working time ends first.
fn Calendar.deadline(self, from: Moment, left: Duration) -> Moment? {
  claim if left >= 0s { @is_deadline(result, from, left) }

  worked = @worked_by(from)
  proof calendar_is_ordered(self)
  if left <= 0s { return @moment_of(worked) }

  // The end of the last microsecond may be long before the start of the next.
  last = try @moment_of(worked + left.micros() - 1)
  last + 1us
}

// The working moment that has this many working microseconds before it, if there is one.
fn Calendar.moment_of(self, worked: Int) -> Moment? {
  proved require 0 <= worked <= max_worked_micros
  claim if result is some(at) {
    @is_working(at) and @count(at.micros()) == worked and at.micros() < max_moment_micros
  } else {
    every at: Moment { @count(at.micros() + 1) <= worked }
  }

  i = @stretches.partition_point(stretch => stretch.worked <= worked) - 1
  stretch = @stretches[i]
  proof {
    work_ends(self)
    stretch_counts(self, 0, first_moment.micros())
    stretch_counts(self, i, stretch.since.micros())
    calendar_rises(self, first_moment.micros(), stretch.since.micros())
  }

  count = stretch.pace.worked_by(stretch.since, @weekly) + (worked - stretch.worked)
  micros = match stretch.pace {
    // The search passes over every idle stretch but the last, which has no end.
    :idle => return none
    :busy => count
    :weekly(offset) => {
      proof weekly_rises(@weekly, -max_local_micros, local_micros(stretch.since, offset))
      proof weekly_rises(@weekly, local_micros(@stretches[i + 1].since, offset), max_local_micros)
      utc_micros(@weekly.moment_of(count), offset)
    }
  }

  proof stretch_has(self, i, micros)
  Moment.epoch() + micros * 1us
}
