// Calendars for generated tests, and a slow model that reads the zone's clock. They cover ten days
// in steps of three hours, so that spans, special dates and clock changes often meet.

import dwell { Calendar, SpecialDate, Span, Week }
import time
import zone { Offset, Zone }

pub const step = 3h

pub type Tick = Int where 0 <= it <= 80
pub type Slot = Int where 0 <= it <= 7
pub type DayOfWeek = Int where 1 <= it <= 7
pub type DayIndex = Int where 0 <= it <= 9

// A zone can jump by more than a day.
pub type Shift = Int where -5 <= it <= 5

pub data Slots { a: Slot, b: Slot }

pub data Desk {
  shift: Shift,
  clock_changes: List<(Tick, Shift)>,
  // A week needs at least one span.
  first_span: (DayOfWeek, Slots),
  other_spans: List<(DayOfWeek, Slots)>,
  special_days: Map<DayIndex, List<Slots>>,
}

// The ten days are on both sides of 1970, where a Moment's sign changes.
pub fn tick(n: Int) -> Moment { Moment.epoch() + (n - 40) * step }

fn Slots.span(self) -> Span {
  Span { start: min(@a, @b) * step, end: (max(@a, @b) + 1) * step }
}

fn offset(shift: Shift) -> Offset { Offset { seconds: shift * 10_800, name: "" } }

pub data Hours { zone: Zone, weekdays: List<List<Span>>, special_dates: List<SpecialDate> }

pub fn Desk.hours(self) -> Hours {
  spans = @other_spans + [@first_span]
  Hours {
    zone: Zone.from_changes(
      offset(@shift),
      @clock_changes.map(((at, shift)) => (tick(at), offset(shift))),
    ),
    weekdays: List.filled_by(7, i => spans.filter(on => on.0 == i + 1).map(on => on.1.span())),
    special_dates: @special_days.map((day, slots) => SpecialDate {
      date: time.date(tick(day * 8)),
      spans: slots.map(each_slots => each_slots.span()),
    }),
  }
}

pub fn Hours.calendar(self) -> Calendar {
  week = Week {
    monday: @weekdays[0],
    tuesday: @weekdays[1],
    wednesday: @weekdays[2],
    thursday: @weekdays[3],
    friday: @weekdays[4],
    saturday: @weekdays[5],
    sunday: @weekdays[6],
  }

  Calendar.new(@zone, week, @special_dates)
}

// README.md's rule for working time, for a moment well inside the years 0 to 9999.
pub fn Hours.is_working(self, at: Moment) -> Bool {
  shown = @zone.to_local(at)
  special = @special_dates.first_where(special => special.date == shown.date)
  spans = special?.spans else @weekdays[shown.date.weekday() - 1]
  time_of_day = shown.time.ms_since_midnight() * 1ms
  spans.any(span => span.start <= time_of_day and time_of_day < span.end)
}

// Adds up the steps that begin in working time.
pub fn Hours.working_time(
  self,
  from: Moment,
  to: Moment,
  by_steps_of: Duration = step,
) -> Duration {
  var total = 0s, at = from
  while at < to {
    if @is_working(at) { total += by_steps_of }
    at += by_steps_of
  }

  total
}
