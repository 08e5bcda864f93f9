// What a user of a calendar can count on, said of the public calls.

part of dwell

// A subject's stays' working times add up to that from its first change to the closing time, and
// none is longer than its stay.
pub proof fn working_times_add_up<State: Key + Copy + Owned>(
  timeline: Timeline<State>,
  calendar: Calendar,
) {
  claim timeline.stays.sum(stay => stay.working_time(calendar).micros())
    == calendar.working_time(timeline.started(), timeline.closing).micros()
  claim every stay in timeline.stays { 0s <= stay.working_time(calendar) <= stay.elapsed() }

  first_stays_add_up(timeline, calendar, timeline.stays.size)
}
