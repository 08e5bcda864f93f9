test "a mean is rounded down" {
  expect Tally { stays: 3, micros: 5 }.mean() == 1us
  expect Tally { stays: 3, micros: 0 }.mean() == 0s
}

test "hours keep their fraction" {
  expect Tally { stays: 1, micros: 90m.micros() }.hours() == 1.5
}

test "a total has a time up to the longest Duration" {
  longest = 1 << 60
  expect Tally { stays: 2, micros: longest }.time()?.micros() == longest
  expect Tally { stays: 2, micros: longest + 1 }.time() is none
}
