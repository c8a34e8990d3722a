expect overall_rate([]).rate() == 0.0

test "the overall rate counts each try once, and isn't the average of the rates" {
  expect overall_rate([Score(1, 1), Score(24, 99)]).rate() == 0.25
}
