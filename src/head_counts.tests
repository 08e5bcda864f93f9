import ./helpers { change, history_of, hour }

fn two_parcels() -> History<Text, Text> {
  history_of(
    [
      change("a", hour(1), "depot"),
      change("b", hour(2), "depot"),
      change("a", hour(3), "van"),
      change("a", hour(9), "home"),
    ],
    closing: hour(9),
  )
}

test "moments are answered in the order given, with every state in each" {
  moments = [hour(3), hour(0), hour(9), hour(3) - 1us, hour(3)]
  counts = two_parcels().head_counts(moments)
  expect counts.map(count => count.at) == moments
  expect counts.all(count => count.by_state.keys() == ["depot", "van", "home"])
  expect counts.map(count => count.by_state.values())
    == [[1, 1, 0], [0, 0, 0], [1, 0, 1], [2, 0, 0], [1, 1, 0]]
}

test "a state that nobody stayed in is empty" {
  count = two_parcels().head_counts([hour(2)])[0]
  expect count.in_state("depot") == 2 and count.in_state("lost") == 0
}

test "a moment after the closing time is refused" {
  expect two_parcels().head_counts([hour(1), hour(10)]) fails AfterClosing { .. }
  message = "{AfterClosing { at: hour(10), closing: hour(9) }}"
  expect message == "1970-01-01T10:00:00.000Z is after the closing time, 1970-01-01T09:00:00.000Z"
}

test "there may be no moments, or no subjects" {
  expect two_parcels().head_counts([]).is_empty()
  expect history_of<Text, Text>([], closing: hour(9)).head_counts([hour(1)])[0].by_state.is_empty()
}
