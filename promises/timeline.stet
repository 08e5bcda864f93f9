// What a user of a timeline can count on.

part of dwell

// From its first change to the closing time, a subject is in exactly one stay.
pub proof fn is_in_one_stay<State: Key + Copy + Owned>(timeline: Timeline<State>, at: Moment) {
  spec is_known = timeline.started() <= at <= timeline.closing

  claim timeline.stays.count(stay => stay.covers(at)) == if is_known { 1 } else { 0 }

  prove every i in 0..timeline.stays.size {
    timeline.stays[..i].count(stay => stay.covers(at))
      == if timeline.started() <= at < timeline.stays[i].since { 1 } else { 0 }
  }
}
