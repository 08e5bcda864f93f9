// One subject's stays, from its first change to the closing time.

part of dwell

// A finished stay holds the moment that the subject left. One in progress holds the closing time,
// which is only as far as anyone has looked.
pub type End = finished(Moment) | in_progress(Moment)

// This is private, so that a caller can't take the closing time for the end of a stay by accident.
fn End.moment(self) -> Moment {
  claim self == :finished(result) or self == :in_progress(result)

  match self {
    :finished(at) | :in_progress(at) => at
  }
}

// An unbroken stretch of time in one state.
pub data Stay<State: Key + Copy + Owned> {
  state: State,
  since: Moment,
  end: End,
  // 1 for the subject's first stay in this state, 2 for its first return, and so on.
  visit: Int,
  // The position, in the list of changes, of the one that started this stay.
  change: Size,
} where since <= end.moment()

pub fn Stay.is_return(self) -> Bool {
  claim result == (@visit >= 2)

  @visit > 1
}

pub fn Stay.is_finished(self) -> Bool {
  claim result == (@end is not :in_progress(_))

  @end is :finished(_)
}

// How long the stay lasted or, if it's in progress, how long it had lasted by the closing time.
pub fn Stay.elapsed(self) -> Duration {
  claim @end is :finished(at) | :in_progress(at)
    and result.micros() == at.micros() - @since.micros()

  @end.moment() - @since
}

// The part of `elapsed()` that was working time.
pub fn Stay.working_time(self, calendar: Calendar) -> Duration {
  claim result.micros() == calendar.working_micros(@since, @end.moment())
  claim 0s <= result <= @elapsed()

  calendar.working_time(@since, @end.moment())
}

// A subject's stays, oldest first.
pub type Timeline<State: Key + Copy + Owned> {
  pub readonly stays: List<Stay<State>>,
  pub readonly closing: Moment,
}
  claim @stays.size > 0
  claim every stay in @stays { stay.since <= @closing }

  claim every later in 0..@stays.size {
    every earlier in 0..later { @stays[earlier].since < @stays[later].since }
  }

  // A stay is finished exactly when a stay in another state follows it.
  claim every i in 1..@stays.size {
    @stays[i - 1].end == :finished(@stays[i].since) and @stays[i - 1].state != @stays[i].state
  }

  claim @stays[@stays.size - 1].end == :in_progress(@closing)

  // The stays add up to the time from the first change to the closing time.
  claim @stays.sum(stay => stay.elapsed().micros()) == @closing.micros() - @stays[0].since.micros()

  claim visits_are_numbered(@stays)

// Nothing is known about the time after the closing time, so an answer there would be a guess.
pub data AfterClosing { at: Moment, closing: Moment }

pub AfterClosing is Shown {
  fn text(self) -> LogLine { "{@at} is after the closing time, {@closing}" }
}

// A change that moves its subject to another state.
data Move<State: Key + Copy + Owned> { at: Moment, state: State, change: Size }

fn Timeline.new(moves: [Move<State>], closing: Moment) -> Timeline<State> {
  proved require moves.size > 0 and is_trail(moves)
  proved require every move in moves { move.at <= closing }
  claim result.closing == closing and result.stays.size == moves.size
  claim every i, stay in result.stays { stay.is_started_by(moves[i]) }

  var stays = List<Stay<State>>(), visits = Map<State, Int>()
  for i, move in moves {
    invariant stays.sum(stay => stay.elapsed().micros())
      == (if i < moves.size { moves[i].at } else { closing }).micros() - moves[0].at.micros()

    invariant every state: State {
      (visits.get(state) else 0) == stays.count(stay => stay.state == state)
    }

    invariant visits_are_numbered(stays)

    end: End = if i + 1 < moves.size { :finished(moves[i + 1].at) } else { :in_progress(closing) }

    // A `+= 1` would be exempt from proof, and users would be warned that it could panic.
    edit count = visits.get_or_insert(move.state, 0)
    visit = count + 1
    count = visit
    stays.push(Stay { state: move.state, since: move.at, end, visit, change: move.change })
  }

  Timeline { stays, closing }
}

// The moment of the subject's first change.
pub fn Timeline.started(self) -> Moment {
  claim any stay in @stays { stay.since == result }
  claim every stay in @stays { result <= stay.since }

  @stays[0].since
}

// The stay that's in progress at the closing time.
pub fn Timeline.current(self) -> read Stay<State> {
  claim @stays.has(result) and result.end == :in_progress(@closing)

  @stays[@stays.size - 1]
}

// The subject's state at a moment, or none if it hadn't started.
pub fn Timeline.state_at(self, at: Moment) -> State? fails AfterClosing {
  claim fails == (at > @closing)
  claim if fails AfterClosing(late) { late.at == at and late.closing == @closing }
  claim if succeeds { (result is none) == (at < @started()) }
  claim if succeeds {
    every stay in @stays {
      if stay.covers(at) { result == stay.state }
    }
  }

  if at > @closing { fail AfterClosing { at, closing: @closing } }
  begun = @stays.partition_point(stay => stay.since <= at)
  if begun == 0 { none } else { @stays[begun - 1].state }
}
