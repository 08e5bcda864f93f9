// Checks each reason against the words of README.md's table. Unlike the model, this never applies
// a change. It only looks at the changes and the finished history, as a user would.

import dwell { Anomaly, History, Policy, Reason }
import ../src/helpers { hour }
import ./rows { Hour, Row, State, Who, build }

fn reasons_for(position: Size, history: History<Who, State>) -> List<Reason<State>> {
  history.anomalies.filter(anomaly => anomaly.change == position).map(anomaly => anomaly.reason)
}

fn was_applied(position: Size, history: History<Who, State>) -> Bool {
  not reasons_for(position, history)
    .any(reason => reason is :after_closing | :duplicate_of(_) | :contradiction_skipped(_))
}

fn expect_true_reasons(rows: [Row], closing: Hour, policy: Policy<State>) {
  history = build(rows, closing, policy)
  for position, row in rows {
    stays = history.timelines.get(row.who)?.stays else []
    starts_stay = stays.any(stay => stay.change == position)
    stay_before = stays.last_where(stay => stay.since < hour(row.at))

    // The subject's other changes that were applied at this moment.
    rivals = List
      .filled_by(rows.size, i => Size(i))
      .filter(
        i => i != position
          and rows[i].who == row.who
          and rows[i].at == row.at
          and was_applied(i, history)
      )

    reasons = reasons_for(position, history)
    expect (reasons == [:after_closing]) == (row.at > closing)
    expect starts_stay == (reasons is [] | [:contradiction_applied(_) | :start_missing(_)])
    expect reasons is []
      | [_]
      | [:contradiction_applied(_), :superseded_by(_) | :already_in_state]
      | [:start_missing(_), :superseded_by(_)]

    // A `previous` that the history doesn't bear out is never passed over.
    if row.previous is some(named)
        and reasons.all(reason => reason is :superseded_by(_) | :already_in_state) {
      expect stay_before?.state == named or rivals.any(other => rows[other].state == named)
    }

    for reason in reasons {
      match reason {
        :after_closing => {}
        :superseded_by(other) => expect rivals.has(other) and rows[other].state != row.state
        :duplicate_of(other) => expect rivals.has(other) and rows[other].state == row.state
        :already_in_state => expect stay_before is some(stay)
          and stay.state == row.state
          and stay.end != :finished(hour(row.at))
        :contradiction_applied(actual) | :contradiction_skipped(actual) => {
          expect (reason is :contradiction_skipped(_)) == (policy.contradictory is :skip)
          expect row.previous is some(named) and named != actual
          expect stay_before?.state == actual or rivals.any(other => rows[other].state == actual)
        }
        :start_missing(earlier) => {
          expect row.previous == earlier and stays[0].since == hour(row.at)
          expect rivals.all(other => not reasons_for(other, history).has(:superseded_by(position)))
        }
      }
    }
  }
}

test "each reason is true" (rows: [Row], closing: Hour, policy: Policy<State>) {
  expect_true_reasons(rows, closing, policy)
}

test "each reason is true of any three changes at one moment" {
  policy = Policy<State> {
    simultaneous: each(:in_list_order, :in_reverse_list_order, :in_state_order([:done, :open])),
    contradictory: each(:apply, :skip),
  }

  var choices = List<Row>()
  for state in State.all {
    choices.push(Row { who: :ann, at: 2, state, previous: none })
    for previous in State.all { choices.push(Row { who: :ann, at: 2, state, previous }) }
  }

  opened = Row { who: :ann, at: 1, state: :open, previous: none }
  for a in choices {
    for b in choices {
      for c in choices {
        expect_true_reasons([opened, a, b, c], 3, policy)
        expect_true_reasons([a, b, c], 3, policy)
      }
    }
  }
}

test "the second copy of a change that was applied is a duplicate, and nothing else" (
  rows: [Row],
  policy: Policy<State>,
) {
  // Two moments make long chains of simultaneous changes.
  crowded = rows.map(row => Row { ..row, at: row.at % 2 })
  once = build(crowded, 7, policy)
  twice = build(crowded.flat_map(row => [row, row]), 7, policy)
  is_reversed = policy.simultaneous is :in_reverse_list_order
  for i in 0..rows.size {
    (first, second) = if is_reversed { (2 * i + 1, 2 * i) } else { (2 * i, 2 * i + 1) }
    if was_applied(i, once) { expect reasons_for(second, twice) == [:duplicate_of(first)] }
  }

  expect twice.totals() == once.totals()
}
