// What README.md says of a calendar, for Calendar.new's claims to use. This calls none of the
// package's code, and writes out the microseconds in a second, a minute and a day, so that a slip
// in the code's constants can't change the rule too.

part of dwell

// The hours that a caller gives.
spec data Hours { week: Week, special_dates: List<SpecialDate> }

// The spans of a weekday, from 1 for Monday to 7 for Sunday.
spec fn Week.numbered(self, weekday: Int) -> [Span] {
  match weekday {
    1 => @monday
    2 => @tuesday
    3 => @wednesday
    4 => @thursday
    5 => @friday
    6 => @saturday
    else => @sunday
  }
}

spec fn Hours.are_valid(self) -> Bool {
  @week.is_valid()
    and (every special in @special_dates { are_valid(special.spans) })
    and @special_dates.all_distinct(special => special.date)
}

spec fn Week.is_valid(self) -> Bool {
  (every weekday in 1..=7 { are_valid(@numbered(weekday)) })
    and any weekday in 1..=7 { @numbered(weekday).size > 0 }
}

spec fn are_valid(spans: [Span]) -> Bool {
  every span in spans {
    0s <= span.start < span.end <= 24h and span.is_in_whole_minutes()
  }
}

spec fn Span.is_in_whole_minutes(self) -> Bool {
  @start.micros() % 60_000_000 == 0 and @end.micros() % 60_000_000 == 0
}

// What a refusal says is true of these hours.
spec fn Hours.have(self, error: CalendarError) -> Bool {
  match error {
    :bad_span(bad) => match bad.day {
      :weekday(weekday) => bad.is_in(@week.numbered(Int(weekday) + 1))
      :date(date) => any special in @special_dates {
        special.date == date and bad.is_in(special.spans)
      }
    }
    :date_given_twice(date) => @special_dates.count(special => special.date == date) >= 2
    :no_weekday_has_a_span => every weekday in 1..=7 { @week.numbered(weekday).size == 0 }
  }
}

spec fn BadSpan.is_in(self, spans: [Span]) -> Bool {
  spans.get(@position) is some(span) and match @fault {
    :leaves_the_day => min(span.start, span.end) < 0s or max(span.start, span.end) > 24h
    :ends_too_soon => span.end <= span.start
    :not_in_whole_minutes => not span.is_in_whole_minutes()
  }
}

// The zone's clock shows a time inside a span of that local date.
spec fn Hours.cover(self, at: Moment, zone: Zone) -> Bool {
  @cover_local(at.micros() + zone.offset_at(at).seconds * 1_000_000)
}

// `local` is in microseconds from 00:00 on 1 January 1970.
spec fn Hours.cover_local(self, local: Int) -> Bool {
  opaque

  day = local.floor_div(86_400_000_000)
  date = time.date_of_epoch_day(day)

  // Outside the years 0 to 9999, no date has this number.
  if time.epoch_day(date) != day { return false }

  time_of_day = local.floor_mod(86_400_000_000)
  if any special in @special_dates { special.date == date } {
    any special in @special_dates {
      special.date == date and is_inside(time_of_day, special.spans)
    }
  } else {
    is_inside(time_of_day, @week.numbered(time.weekday_of(date)))
  }
}

spec fn is_inside(time_of_day: Int, spans: [Span]) -> Bool {
  any span in spans { span.start.micros() <= time_of_day < span.end.micros() }
}
