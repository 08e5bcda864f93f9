// Why the time that counts never runs backward.

part of dwell

proof fn measure_rises(measure: Measure) {
  claim every from: Moment {
    every to: Moment {
      if to <= from { measure.micros(from, to) == 0 }
    }
  }

  claim if measure is :working_time(calendar) {
    every a: Moment {
      every b: Moment {
        if a <= b { calendar.count(a.micros()) <= calendar.count(b.micros()) }
      }
    }
  }
}
