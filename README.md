# dwell
This Stet package works out how long things spend in each state. You give it a list of status changes, such as those of support tickets, parcels or job applications. It tells you where the time went, how many were in each state at any moment, and when each one reached a time limit. It can count only working hours, and it can report on one period, such as a month. It reads no files and no system clock.

## The words on this page
- A **subject** is one thing that you follow, such as a ticket. A **change** says that a subject entered a **state**, such as open or waiting, at some moment. It may also name the state that it came from, as `previous`, and this page writes such a change as open→waiting.
- The **closing time** is the moment up to which you want answers, which is often when the log was exported. A subject has **started** if it has a change at or before that time.
- A **stay** is a subject's unbroken time in one state. Its first stay in a state is a **first visit**, and any later one is a **return**. A stay is **finished** when the next begins, so the last is always **in progress**, even in a final state such as delivered.
- A **timeline** is one subject's stays, and a **history** has every started subject's timeline.
- A **clock** is like a stopwatch with a limit, and runs only while a subject is in the states that you choose.
- Your **policy** says what to do when changes are simultaneous or contradictory. An **anomaly** is an entry in the history's list of such odd changes.

## Getting started
Make a program and add the package to it, where DIR is the full path of this folder.

```sh
stet new desk tool empty
cd desk
stet add DIR local/dwell
```

Then put this in src/main.stet. It follows a ticket that's opened at 09:00, waits for its customer from 11:00 to 14:00, and is still open at the closing time, 17:00.

```stet
import local/dwell { Change, History, Policy, StateClock }
import time

type Status = open | waiting | closed

fn hour(n: Int) -> Moment { Moment.epoch() + n * 1h }

fn main() {
  changes: List<Change<Text, Status>> = [
    Change { subject: "printer", at: hour(9), state: :open },
    Change { subject: "printer", at: hour(11), state: :waiting },
    Change { subject: "printer", at: hour(14), state: :open },
  ]

  policy = Policy<Status> { simultaneous: :in_list_order, contradictory: :apply }
  history = History.new(changes, closing: hour(17), policy)
  Console.print("Odd changes: {history.anomalies.size}")

  // Totals have only the states that someone stayed in.
  if history.totals().get(:open) is some(open) {
    Console.print("Open at first: {open.first_visits.finished.hours()} h")
    Console.print("Open again, so far: {open.returns.in_progress.hours()} h")
  }

  noon = history.head_counts([hour(12)])[0]
  Console.print("Waiting at noon: {noon.in_state(:waiting)}")

  for ticket, reading in history.read_clocks(StateClock { runs_in: [:open], limit: 4h }) {
    if reading.status is :reached(at) {
      Console.print("The {ticket} ticket had been open for 4 h at {time.time_of_day(at)}")
    }
  }
}
```

`stet run` prints:

```text
Odd changes: 0
Open at first: 2 h
Open again, so far: 3 h
Waiting at noon: 1
The printer ticket had been open for 4 h at 16:00:00
```

For a fuller report on a day at a support desk, run `stet run demo/main.stet` in this folder. The later examples on this page are tests, so put one in src/main.tests and run `stet test`.

Subjects and states can be Texts, numbers, your own variants or any other owned key of a Map. The changes may be in any order. At the moment of a change, a subject is in its new state, and that goes for the closing time too. Asking about a later moment fails with `AfterClosing`, which holds that moment and the closing time.

## Choosing a policy
Every history needs a policy, and neither of its two fields has a default, since the right choice depends on your log.

### Simultaneous changes
A subject's changes are applied oldest first. Those at the same moment are applied one after another, and only the state that they end in gets a stay. `simultaneous` gives their order:
- `:in_list_order` suits a log that's written oldest first.
- `:in_reverse_list_order` suits an export that's newest first.
- `:in_state_order([:open, :waiting, :closed])` follows your workflow. States that you leave out go first, and any ties that remain go in list order.

For a log with retries, or in no order, use `:in_state_order` and name every state. The stays are then the same however the list is ordered, and however often a change is repeated with its own moment. The list orders don't suit such a log: a retry that comes after another change at that moment isn't a duplicate, and `previous` never orders changes.

The price is that a subject who really went backward within one moment ends in the later state. **With `:skip`, its later changes can then be dropped too,** even if the log is complete. Take the order open, held, done, and a log with open at 09:00, open→held and held→open at 11:00, and open→done at 12:00. The ticket is put in held at 11:00, so the 12:00 change is skipped, and it's held until the closing time. `:apply` recovers at the next change, so the ticket is held for an hour and then done. If subjects can go backward within a moment, use `:apply`, or a list order if your log is in order and has no retries.

**A state that's missing from the order loses to every named one** at the same moment, since it goes first and any change that's applied after it supersedes it. With that order, and open and open→spam both at 09:00, the ticket was spam but is reported as open, and a 4 h clock on open is reached at 13:00. So when your workflow gains a state, you must add it to the order.

### Contradictory changes
If a change has a `previous`, and the subject was in another state, the change is a contradiction. `contradictory` says what happens then:
- `:apply` believes the new state, which suits a log with gaps.
- `:skip` leaves the subject where it was, which suits a log with stale writes. It doesn't recover after a lost change, or after simultaneous ones that were put in the wrong order, but goes on skipping until a change agrees with that state or has no `previous`.

### Anomalies
Check `history.anomalies` to see whether your policy suits your log. Each one gives a change's position in your list, counting from 0, and one of these reasons.

| An anomaly's reason | What happened to the change |
|-|-|
| `:after_closing` | It was left out, being later than the closing time. |
| `:superseded_by(position)` | That change moved the subject on at the same moment. |
| `:duplicate_of(position)` | That change had just entered the same state at the same moment. This one was left out, and isn't a contradiction, whatever its `previous` says. |
| `:already_in_state` | The subject had been in that state since an earlier moment, and its stay goes on. |
| `:contradiction_applied(state)` | The subject was in this state, and not in `previous`. The change may be listed again, as superseded or already in its state. |
| `:contradiction_skipped(state)` | The same, and the change was left out. |
| `:start_missing(state)` | It's a started subject's first change, in the policy's order, but its `previous` names this state, which may be the one that it enters. It isn't a contradiction, and was applied. It may be listed again, as superseded. |

### A log that has lost a subject's start
An export that begins on a date cuts off the subjects that began earlier. The log can't say when they did, so no stay is made up, and the history of a subject with `:start_missing` begins at the first change that's left:
- **Its times are too short.** What came earlier is in no stay, total or period, and head counts leave the subject out until then.
- **Its visits are numbered from there,** so a return can count as a first visit.
- **Its clocks can show too little,** so they can be reached or due too late, or hide a breach. Take a ticket that was open from 09:00, and a log with only open→held at 12:00, held→open at 14:00 and open→done at 16:00. A 4 h clock on open was really reached at 15:00, but is paused with 2 h left.

So export those subjects' earlier changes too, or mark their figures as incomplete. **A lost start can't be seen if the first change has no `previous`.** Nothing is listed then, and the figures are just as wrong.

A complete log gets this reason too, if the policy puts the wrong one of a subject's opening changes first, or if a new subject's `previous` is a placeholder such as `""`. Pass none for that.

## Stays, totals, head counts and clocks
| Call | What it gives |
|-|-|
| `History.new(changes, closing, policy)` | Every subject's stays up to the closing time. |
| `history.timelines` | A Map from each started subject to its `Timeline`. |
| `timeline.stays`, `current()`, `started()` | Its stays, oldest first, the last of them, and when the first began. A stay has a `state`, `since`, `elapsed()`, `is_return()`, a `visit` number that counts the subject's stays in that state so far, and an `end` that's `:finished(moment)` or `:in_progress(closing)`. |
| `timeline.state_at(moment)` | The state then, or none before the first change. |
| `history.totals()`, `timeline.totals()` | For each state, its `first_visits` and `returns`, each split into `finished` and `in_progress`. `all()` adds up either level. |
| `history.head_counts(moments)` | The number of subjects in every state at each moment. Each call sorts the stays, so ask for many moments at once. |
| `history.read_clocks(clock)`, `timeline.read_clock(clock)` | For each started subject, the time `elapsed` on its clock at closing, and a `status` that's `:reached(moment)`, `:running(left)` or `:paused(left)`. Each call goes through the clock's states, so with a long list of them, read all subjects at once. |

A total is a `Tally`, with `stays`, exact `micros`, `hours()` and `plus(other)`. Its `mean()` is rounded down to a microsecond, or is none if there are no stays. Its `time()` is a Duration, or none past a Duration's 36,000 years, which many subjects together can reach.

A clock reaches its limit at the first moment that it shows it or, for a limit of zero, when it first runs. It's never reset, and keeps counting after its limit. Making a `StateClock` with a negative limit panics, so use `Limit.of` on a limit from outside.

Subjects come in the order that your list first names them, and states in the order that those subjects' stays first have them. Anomalies are in the order of your list, and head counts in the order that you asked for them.

## Working hours
With a `Calendar`, totals and clocks count only working time. A calendar has a time zone, the spans of time that are worked on each weekday, and any special dates, such as holidays.

```stet
import local/dwell { Calendar, Change, History, Policy, Span, SpecialDate, StateClock, Week }
import time { Date }
import tzdata

test "eight working hours over Christmas" {
  day = [Span { start: 9h, end: 17h }]
  calendar = Calendar.new(
    try tzdata.load("Europe/London"),
    Week { monday: day, tuesday: day, wednesday: day, thursday: day, friday: day },
    [
      SpecialDate { date: try Date.parse("2026-12-24"), spans: [Span { start: 9h, end: 12h }] },
      SpecialDate { date: try Date.parse("2026-12-25"), spans: [] },  // A holiday.
    ],
  )

  opened = try time.parse("2026-12-23T15:00:00Z")
  closing = try time.parse("2026-12-24T10:00:00Z")
  changes: List<Change<Text, Text>> = [Change { subject: "printer", at: opened, state: "open" }]
  policy = Policy<Text> { simultaneous: :in_list_order, contradictory: :apply }
  history = History.new(changes, closing, policy)
  expect history.working_totals(calendar).get("open")?.all().time() == 3h

  readings = history.read_working_clocks(StateClock { runs_in: ["open"], limit: 8h }, calendar)
  expect readings.get("printer")?.status == :running(5h)
  expect readings.get("printer")?.due == time.parse("2026-12-28T12:00:00Z")
}
```

A moment is working time exactly when the zone's clock then shows a time inside a span of that local date. So a skipped local time never counts, and a repeated one counts both times. There's no working time outside the local years 0 to 9999.

A span's `start` and `end` are what the clock shows, in whole minutes from `0h` to `24h`. It includes its start and not its end. Spans come in any order, overlaps count once, and a night shift is two spans. A special date's spans replace its weekday's, from midnight to midnight, so [canceling a night shift](#canceling-a-night-shift) takes two special dates.

| Call | What it gives |
|-|-|
| `Calendar.new(zone, week, special_dates)` | A calendar. This takes about 5 ms and 0.6 MB in a zone with summer time, so make it once and share it. The calls below are then as quick for a stay of centuries as for one of hours. |
| `calendar.working_time(from, to)` | The working time between two moments, or zero if the second isn't later. |
| `stay.working_time(calendar)` | The part of its `elapsed()` that was working time. |
| `history.working_totals(calendar)`, `timeline.working_totals(calendar)` | The same states, order and numbers of stays as `totals()`, with only their working time. |
| `history.read_working_clocks(clock, calendar)`, `timeline.read_working_clock(clock, calendar)` | The clock's `elapsed` and `status` in working time, and when it's `due`. |

**Calendars are large, so share one among customers with the same hours,** zone and special dates. One each for 2,000 London customers takes about 10 s and 1.2 GB. Storing the same calendar in each customer's record copies it, which takes nearly as much memory. So make one `Frozen.of(calendar)`, store that in each record, and pass its `.value` to the calls above.

A clock with a calendar also reaches its limit at the first moment that it shows it: Friday at 17:00, and not Monday at 09:00. A limit of zero is reached at the first working moment in one of its states, which may be the closing time. Running or paused goes by the subject's state alone, even at night. `due` is when a running clock will reach its limit if the subject stays put. It's none if the working time ends first, or if the clock is paused or reached.

`Calendar.new` fails with a `CalendarError`, which prints what's wrong and where:
- `:bad_span(bad)` has the weekday or date, the span's position in its list, counting from 0, and the fault: `:leaves_the_day`, `:ends_too_soon` (it doesn't end after it starts) or `:not_in_whole_minutes`.
- `:date_given_twice(date)`.
- `:no_weekday_has_a_span`.

### Canceling a night shift
**A special date runs from midnight to midnight,** so a holiday doesn't cancel a night shift. With shifts from 22:00 to 06:00 and Friday as a holiday, Thursday night's shift counts 2 h and Friday night's still counts 6 h. To cancel one whole shift, make both of its dates special, and give each the spans that it has from other shifts.

```stet
import local/dwell { Calendar, Span, SpecialDate, Week }
import time { Date }
import tzdata

test "no shift on Christmas night" {
  (morning, evening) = (Span { start: 0h, end: 6h }, Span { start: 22h, end: 24h })
  both = [morning, evening]
  calendar = Calendar.new(
    try tzdata.load("Europe/London"),
    Week {
      monday: [evening],
      tuesday: both,
      wednesday: both,
      thursday: both,
      friday: both,
      saturday: [morning],
    },
    [
      // Friday keeps the end of Thursday's shift.
      SpecialDate { date: try Date.parse("2026-12-25"), spans: [morning] },
      // If a shift began on Saturday night, this would keep `evening`.
      SpecialDate { date: try Date.parse("2026-12-26"), spans: [] },
    ],
  )

  friday_noon = try time.parse("2026-12-25T12:00:00Z")
  expect calendar.working_time(friday_noon - 24h, friday_noon) == 8h
  expect calendar.working_time(friday_noon, friday_noon + 24h) == 0h
}
```

## A month's report
A period is the range of time that a report covers. Build the history from all of your changes, and then ask it for each period. With only the month's changes, subjects that were carried over would lose time, and some returns would become first visits.

```stet
import local/dwell { Calendar, Change, History, Policy, Span, Week }
import time { Date }
import tzdata

test "February at the desk" {
  changes: List<Change<Text, Text>> = [
    Change { subject: "printer", at: try time.parse("2027-01-29T15:00:00Z"), state: "open" },
    Change { subject: "printer", at: try time.parse("2027-02-01T11:00:00Z"), state: "waiting" },
    Change { subject: "printer", at: try time.parse("2027-02-26T15:00:00Z"), state: "open" },
    Change { subject: "printer", at: try time.parse("2027-03-01T10:00:00Z"), state: "closed" },
  ]

  policy = Policy<Text> { simultaneous: :in_list_order, contradictory: :apply }
  history = History.new(changes, try time.parse("2027-03-02T09:00:00Z"), policy)

  // A month ends as the next one begins, at the desk's own midnight.
  london = try tzdata.load("Europe/London")
  start = london.start_of_day(try Date.parse("2027-02-01"))
  end = london.start_of_day(try Date.parse("2027-03-01"))

  february = history.totals_between(start, end)
  open = try february.get("open")
  expect open.first_visits.finished.time() == 11h  // Carried over from January.
  expect open.returns.in_progress.time() == 57h  // Still open when February ended.
  expect february.get("closed")?.all().stays == 0

  day = [Span { start: 9h, end: 17h }]
  week = Week { monday: day, tuesday: day, wednesday: day, thursday: day, friday: day }
  working = history.working_totals_between(start, end, Calendar.new(london, week))
  expect working.get("open")?.all().time() == 4h
}
```

| Call | What it gives |
|-|-|
| `history.totals_between(start, end)`, `timeline.totals_between(start, end)` | The same states and order as `totals()`, with each stay cut to the period. A state that nobody was in then has empty tallies. Each call goes through all the stays. |
| `history.working_totals_between(start, end, calendar)`, `timeline.working_totals_between(start, end, calendar)` | The same stays, with only their working time, even if that's zero. |

A period includes its start and not its end. A stay counts, once, if the subject was in it at some moment of the period, so a stay that begins at the closing time is in no period. One that spans two months counts in both: the months' times add up, but their numbers of stays don't, and `mean()` is of the stays as they were cut.

Whether a stay is a first visit or a return goes by the subject's whole history. It's `finished` if the subject had left it by the period's end, or left exactly then. Otherwise it's `in_progress`, even if it has finished since.

A period may begin before anyone had started, and one whose end isn't later than its start has no stays. If the start or the end is after the closing time, the call fails with `AfterClosing`. So for the month so far, end the period at `history.closing`.

## Speed and memory
These were measured with a million changes, by the three large programs in test/.

| Work | Time | Memory |
|-|-|-|
| A history, its totals, a thousand head counts and a clock | Under 0.5 s | 140 MB |
| A history with half a million lost starts | Under 0.5 s | 190 MB |
| Working totals and two clocks, for a million subjects over ten years | About 1 s | 230 MB |
| Twelve monthly reports with a calendar and twelve without, for a million subjects | About 1.5 s, or 2 s one subject at a time | 230 MB |

## What's proved
`stet prove` shows that these hold for every input:
- **No time is lost.** A subject's stays add up exactly to the time from its first change to the closing time. At any moment of that time it's in exactly one stay, and only the last is in progress.
- **No change vanishes, and no stay is made up.** Each change starts a stay or is listed, exactly as your policy and the table of reasons say.
- **The reports match the stays.** Visit numbers, totals, head counts and clocks are exact, and come in the order given above. A clock reaches its limit neither early nor late.
- **Working time follows the calendar** to the microsecond, in totals and in clocks. A due moment comes true if the subject has no further change up to and including it.
- **Periods have just their own stays and time.** Where one ends as another begins, and neither runs backward, each state's times in the two add up exactly to its time in the period that spans both.
- **Every call ends, and fails just when this page says,** even `Calendar.new`, whose loop `stet add` says may not terminate. No index is out of range, and no arithmetic overflows.

Two things are checked at run time, and panic: a negative limit, and more than 2^56 stays in `Tally.plus`, which `totals()` and `all()` use. No history can hold that many, and it's the one `panic` that `stet add` mentions.

The proofs have limits:
- They cover four pairs of subject and state: Ints, Texts, a Text with a plain variant, and a record with a variant that holds values. Other types run the same code, and proved.stet is where to add a pair.
- They follow this page's rules as they're written in rules/, promises/ and the code's claims, and only a reader can check that the two agree.
- They can't tell whether your policy suits your log, or whether a zone's data is right and up to date.
- They rely on what Stet's own library says of itself, and on memory not running out.

## What's only tested
`stet test --scripts` runs the examples on this page and compares the package with slow models. These have tests, but no proof:
- `hours()`, which is a float, and the wording of `AfterClosing` and `CalendarError`.
- When a change is listed twice, its contradiction or missing start comes first.
- Delivering every change twice in a row changes no total. With every state in `:in_state_order`, retries and the list's order change no stay.
- Changes after a period's end, and a later closing time, don't change its tallies.
- A call's work grows little faster than its input and its answer, even with as many states as changes, or with many special dates and clock changes.
