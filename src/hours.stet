// The working hours that a caller gives for a calendar, and the faults that they're refused for.

part of dwell

// A part of a day, by what the clock shows: 09:00 to 12:30 is `Span { start: 9h, end: 12h + 30m }`.
// It includes its start, and not its end.
pub data Span { start: Duration, end: Duration }

fn Span.covers(self, time_of_day: Duration) -> Bool { @start <= time_of_day < @end }

// Each weekday's spans. They may be in any order, and may overlap.
pub data Week {
  monday: List<Span> = [],
  tuesday: List<Span> = [],
  wednesday: List<Span> = [],
  thursday: List<Span> = [],
  friday: List<Span> = [],
  saturday: List<Span> = [],
  sunday: List<Span> = [],
}

pub type Weekday = monday | tuesday | wednesday | thursday | friday | saturday | sunday

fn Week.on(self, weekday: Weekday) -> [Span] {
  claim result == @numbered(Int(weekday) + 1)

  match weekday {
    :monday => @monday
    :tuesday => @tuesday
    :wednesday => @wednesday
    :thursday => @thursday
    :friday => @friday
    :saturday => @saturday
    :sunday => @sunday
  }
}

// A local date whose spans replace its weekday's, from midnight to midnight. A holiday has none.
pub data SpecialDate { date: Date, spans: List<Span> }

pub type CalendarError = bad_span(BadSpan) | date_given_twice(Date) | no_weekday_has_a_span

// `position` is the span's place in that day's list, counting from 0.
pub data BadSpan { day: CalendarDay, position: Size, fault: SpanFault }
pub type CalendarDay = weekday(Weekday) | date(Date)

pub table SpanFault    | wording: Str {
  leaves_the_day       | "isn't within 00:00 to 24:00"
  ends_too_soon        | "doesn't end after it starts"
  not_in_whole_minutes | "isn't in whole minutes"
}

pub CalendarError is Shown {
  fn text(self) -> Text {
    match self {
      :bad_span(bad) => match bad.day {
        :weekday(day) => "the span at position {bad.position} on {day} {bad.fault.wording}"
        :date(day) => "the span at position {bad.position} on {day} {bad.fault.wording}"
      }
      :date_given_twice(date) => "the special date {date} is given twice"
      :no_weekday_has_a_span => "no weekday has a span"
    }
  }
}

fn check_hours(week: Week, special_dates: [SpecialDate]) fails CalendarError {
  spec hours = Hours { week, special_dates }

  claim succeeds == hours.are_valid()
  claim if fails CalendarError(error) { hours.have(error) }

  for weekday in Weekday.all { check_spans(week.on(weekday), :weekday(weekday)) }
  if Weekday.all.all(weekday => week.on(weekday).is_empty()) { fail :no_weekday_has_a_span }

  var seen = Set<Date>()
  for i, special in special_dates {
    invariant every date: Date {
      seen.has(date) == special_dates[..i].any(done => done.date == date)
    }

    invariant special_dates[..i].all_distinct(done => done.date)

    if seen.has(special.date) { fail :date_given_twice(special.date) }
    seen.add(special.date)
    check_spans(special.spans, :date(special.date))
  }
}

fn check_spans(spans: [Span], day: CalendarDay) fails CalendarError {
  claim succeeds == are_valid(spans)
  claim if fails CalendarError(error) {
    error is :bad_span(bad) and bad.day == day and bad.is_in(spans)
  }

  for position, span in spans {
    if span.fault() is some(fault) { fail :bad_span(BadSpan { day, position, fault }) }
  }
}

fn Span.fault(self) -> SpanFault? {
  if not (0s <= @start <= 24h and 0s <= @end <= 24h) { return :leaves_the_day }
  if @end <= @start { return :ends_too_soon }
  if @start % 1m != 0s or @end % 1m != 0s { return :not_in_whole_minutes }
  none
}
