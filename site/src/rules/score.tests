expect overall_rate([]).rate() == 0.0

test "the overall rate counts each try once, and isn't the average of the rates" {
  expect overall_rate([Score(1, 1), Score(24, 99)]).rate() == 0.25
}

// Replays are given this float, and the page prints it.
test "the overall rate keeps its digits as a float, however small it is" (scores: List<Score>) {
  (successes, tries) = (scores.sum(it => Int(it.successes)), scores.sum(it => Int(it.tries)))
  expect (overall_rate(scores).rate() * F64(tries)).is_near(F64(successes), F64(successes) * 1e-15)
}
