import ./helpers { hour }

fn order_under(simultaneous: Simultaneous<Text>) -> List<Size> {
  changes = [(2, "done"), (2, "open"), (2, "held"), (2, "open"), (1, "done")].map(
    ((at, state)) => Change<Int, Text> { subject: 7, at: hour(at), state }
  )
  var positions: List<Size> = [0, 1, 2, 3, 4]
  sort_for_applying(edit positions, changes, simultaneous, simultaneous.ranks())
  positions
}

test "changes are ordered by time, and then by the policy" {
  expect order_under(:in_list_order) == [4, 0, 1, 2, 3]
  expect order_under(:in_reverse_list_order) == [4, 3, 2, 1, 0]
  expect order_under(:in_state_order(["open", "done"])) == [4, 2, 1, 3, 0]
}

test "a state that the policy names twice keeps its first place" {
  expect order_under(:in_state_order(["open", "done", "open"])) == [4, 2, 1, 3, 0]
}
