import ./helpers { date, office_week, span }

test "a span is refused with its fault, its day and its position" {
  (bad, fault): (Span, SpanFault) = each(
    (span(17h, 9h), :ends_too_soon),
    (span(9h, 9h), :ends_too_soon),
    (span(9h, 24h + 1m), :leaves_the_day),
    (span(-1m, 9h), :leaves_the_day),
    (span(9h + 30s, 17h), :not_in_whole_minutes),
    (span(9h, 17h + 1us), :not_in_whole_minutes),
  )

  on_sunday = BadSpan { day: :weekday(:sunday), position: 1, fault }
  expect check_hours(Week { sunday: [span(1h, 2h), bad] }, []) fails :bad_span(on_sunday)

  eve = SpecialDate { date: date("2026-12-24"), spans: [bad] }
  on_eve = BadSpan { day: :date(eve.date), position: 0, fault }
  expect check_hours(office_week(), [eve]) fails :bad_span(on_eve)
}

test "a span may be one minute, or the whole day" {
  expect check_hours(
    Week { monday: [span(0h, 24h), span(0h, 1m), span(24h - 1m, 24h)] },
    [],
  ) succeeds
}

test "a date can't be given twice" {
  holidays = ["2026-12-25", "2026-12-28", "2026-12-25"].map(text => SpecialDate {
    date: date(text),
    spans: [],
  })

  expect check_hours(office_week(), holidays) fails :date_given_twice(date("2026-12-25"))
}

test "special dates don't make up for a week with no spans" {
  special = SpecialDate { date: date("2026-12-26"), spans: [span(10h, 14h)] }
  expect check_hours(Week {}, [special]) fails :no_weekday_has_a_span
}

test "a refusal says what's wrong and where" {
  errors: List<CalendarError> = [
    :bad_span(BadSpan { day: :weekday(:monday), position: 1, fault: :ends_too_soon }),
    :bad_span(BadSpan { day: :date(date("2026-12-24")), position: 0, fault: :leaves_the_day }),
    :date_given_twice(date("2026-12-25")),
    :no_weekday_has_a_span,
  ]

  expect errors.map(error => "{error}") == [
    "the span at position 1 on monday doesn't end after it starts",
    "the span at position 0 on 2026-12-24 isn't within 00:00 to 24:00",
    "the special date 2026-12-25 is given twice",
    "no weekday has a span",
  ]
}
