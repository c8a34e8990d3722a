import ./score { max_tries }

fn limits(tries: Tries, chance: F64, level: Level = :usual) -> (Int, Int) {
  range = ChanceRange(Odds(tries, chance), level)
  (range.low, range.high)
}

// These were worked out separately, from binomial coefficients in exact arithmetic.
test "the range is the exact binomial one" {
  expect limits(10, 0.1) == (0, 3)
  expect limits(10, 0.1, level: :strict) == (0, 5)
  expect limits(5, 0.5) == (0, 5)
  expect limits(6, 0.5) == (1, 5)
  expect limits(100, 0.5) == (40, 60)
  expect limits(100, 0.5, level: :strict) == (35, 65)
  expect limits(40, 0.92) == (33, 40)
  expect limits(3000, 0.001) == (0, 7)
  expect limits(5000, 0.1) == (459, 542)
}

test "a result that's exactly as rare as the limit gets the benefit of the doubt" {
  expect limits(1, 0.025) == (0, 1)
  expect limits(1, 0.975) == (0, 1)
  expect limits(1, 0.0249) == (0, 0)
  expect limits(3, 0.1, level: :strict) == (0, 3)
  expect limits(3, 0.9, level: :strict) == (0, 3)
}

test "luck has no room when every try fails, or every try succeeds" {
  expect limits(50, 0.0) == (0, 0)
  expect limits(50, 1.0) == (50, 50)
}

test "at the largest size, the range is 1.95996 standard deviations each way" {
  expect limits(max_tries, 0.5) == (1_000_000_000 - 43_826, 1_000_000_000 + 43_826)
}

test "both ends of the range are inside it" {
  range = ChanceRange(Odds(100, 0.5), :usual)
  verdicts = [39, 40, 60, 61].map(count => range.verdict(Score(count, 100)))
  expect verdicts == [:below, :within, :within, :above]
}
