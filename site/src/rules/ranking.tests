import ./score { Score, max_tries }

expect ranks([]).is_empty()

test "equal fractions share a rank, and the next rank is skipped" {
  expect ranks([Score(1, 3), Score(1, 10), Score(33, 99), Score(1, 2)]) == [2, 4, 2, 1]
}

test "nothing out of a few ties with nothing out of many" {
  expect ranks([Score(0, 5), Score(0, 5000), Score(1, 1), Score(70, 70)]) == [3, 3, 1, 1]
}

test "fractions that a float can't tell apart get different ranks" {
  lower = Score(max_tries - 2, max_tries - 1)
  higher = Score(max_tries - 1, max_tries)
  expect lower.rate() == higher.rate()
  expect ranks([lower, higher]) == [2, 1]
}
