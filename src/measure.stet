// Which time counts toward a total or a clock.

part of dwell

type Measure = all_time | working_time(read Calendar)

fn Measure.length<State: Key + Copy + Owned>(self, stay: Stay<State>) -> Duration {
  match self {
    :all_time => stay.elapsed()
    :working_time(calendar) => stay.working_time(calendar)
  }
}
