// Generic code is proved for the types that it is called with, so this file makes each call with
// Texts and with Ints. Users of the package can't import it.

import ./dwell { Change, History, Policy, StateClock }

pub fn use_with_text(
  changes: [Change<Text, Text>],
  closing: Moment,
  policy: Policy<Text>,
  clock: StateClock<Text>,
) {
  use_every_call(changes, closing, policy, clock)
}

pub fn use_with_ints(
  changes: [Change<Int, Int>],
  closing: Moment,
  policy: Policy<Int>,
  clock: StateClock<Int>,
) {
  use_every_call(changes, closing, policy, clock)
}

fn use_every_call<T: Key + Copy + Owned>(
  changes: [Change<T, T>],
  closing: Moment,
  policy: Policy<T>,
  clock: StateClock<T>,
) {
  history = History.new(changes, closing, policy)
  _ = (history.totals(), history.head_counts([closing]), history.read_clocks(clock))
  for _, timeline in history.timelines {
    // Nothing here needs this lemma, but citing it has it proved for T.
    proof dwell.is_in_one_stay(timeline, closing)
    _ = (timeline.totals(), timeline.state_at(closing))
  }
}
