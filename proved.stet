// Generic code is proved for the types that it is called with, so this file makes each call with
// the kinds of subject and state that users are likely to have. They can't import it.

import ./dwell { Change, History, Policy, StateClock }

pub type Status = open | waiting | closed
pub data Parcel { carrier: Text, number: Int }
pub type Place = depot(Text) | van(Int) | delivered

pub fn use_with_text(
  changes: [Change<Text, Text>],
  closing: Moment,
  policy: Policy<Text>,
  clock: StateClock<Text>,
) {
  use_every_call(changes, closing, policy, clock)
}

pub fn use_with_ints(
  changes: [Change<Int, Int>],
  closing: Moment,
  policy: Policy<Int>,
  clock: StateClock<Int>,
) {
  use_every_call(changes, closing, policy, clock)
}

pub fn use_with_text_and_variants(
  changes: [Change<Text, Status>],
  closing: Moment,
  policy: Policy<Status>,
  clock: StateClock<Status>,
) {
  use_every_call(changes, closing, policy, clock)
}

pub fn use_with_records_and_variants(
  changes: [Change<Parcel, Place>],
  closing: Moment,
  policy: Policy<Place>,
  clock: StateClock<Place>,
) {
  use_every_call(changes, closing, policy, clock)
}

fn use_every_call<Subject: Key + Copy + Owned, State: Key + Copy + Owned>(
  changes: [Change<Subject, State>],
  closing: Moment,
  policy: Policy<State>,
  clock: StateClock<State>,
) {
  history = History.new(changes, closing, policy)
  counts = history.head_counts([closing])
  _ = (history.totals(), history.read_clocks(clock))
  for _, timeline in history.timelines {
    _ = (timeline.totals(), timeline.started(), timeline.state_at(closing))
    _ = counts.map(count => count.in_state(timeline.current().state))

    // Nothing here needs these lemmas, but citing them has them proved for these types.
    proof {
      dwell.is_in_one_stay(timeline, closing)
      dwell.last_change_wins(changes, closing, policy)
      dwell.previous_is_checked(changes, closing, policy, timeline.current().state)
      dwell.listed_stay_goes_on(changes, closing, policy)
    }
  }
}
