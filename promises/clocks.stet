// What a user of a clock can count on, said of the public calls.

part of dwell

// Close the history at a subject's due moment, with no further change of that subject's, and its
// clock is reached at exactly that moment.
pub proof fn due_comes_true<Subject: Key + Copy + Owned, State: Key + Copy + Owned>(
  changes: [Change<Subject, State>],
  closing: Moment,
  policy: Policy<State>,
  clock: StateClock<State>,
  calendar: Calendar,
  subject: Subject,
  due: Moment,
) {
  spec now = History.new(changes, closing, policy)
  spec then = History.new(changes, due, policy)

  claim if now.read_working_clocks(clock, calendar).get(subject)?.due == due
      and not changes.any(change => change.subject == subject and closing < change.at <= due) {
    then.read_working_clocks(clock, calendar).get(subject)?.status == :reached(due)
  } by {
    spec early = now.timelines[subject]
    spec before = now.read_working_clocks(clock, calendar)[subject]
    prove clock.is_right_with_due(before, early, calendar)
    spec late = then.timelines[subject]
    spec after = then.read_working_clocks(clock, calendar)[subject]
    same_stays(Input { changes, closing, policy }, due, subject, early, late)
    reached_when_due(clock, calendar, early, late, before, after)
  }
}
