// What working time and a deadline are, given a calendar's working moments. rules/hours.stet says
// which moments those have to be.

part of dwell

// The claim on `Calendar.new` says which moments these are.
pub spec fn Calendar.is_working(self, at: Moment) -> Bool { @covers(at.micros()) }

// How many of the microseconds from one moment up to another are working time.
pub spec fn Calendar.working_micros(self, from: Moment, to: Moment) -> Int {
  opaque

  claim result == max(@count(to.micros()) - @count(from.micros()), 0) by {
    calendar_rises(self, from.micros(), to.micros())
    calendar_rises(self, to.micros(), from.micros())
  }

  range_list(from.micros(), to.micros()).count(at => @covers(at))
}

// `left` has passed at the deadline, and at no earlier moment. With none, it never passes.
spec fn Calendar.is_deadline(self, deadline: Moment?, from: Moment, left: Duration) -> Bool {
  (if deadline is some(at) {
    from <= at and @working_micros(from, at) == left.micros() and (left > 0s or @is_working(at))
  })
    and every earlier: Moment {
      if from <= earlier and (if deadline is some(at) { earlier < at } else { true }) {
        if left > 0s {
          @working_micros(from, earlier) < left.micros()
        } else {
          not @is_working(earlier)
        }
      }
    }
}
