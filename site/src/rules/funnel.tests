expect Funnel([], :usual).sections.is_empty()

test "the funnel is cut at each place's own size, in order" {
  sizes =
    Funnel([Score(400, 4321), Score(1, 10), Score(99, 777)], :usual).sections.map(it => it.tries)
  expect sizes.has(10) and sizes.has(777) and sizes.has(4321)
  expect sizes == sizes.sorted() and sizes.first() == 8 and sizes.last() == 6050
}

test "an edge stops between the last count that's in and the first that's out" {
  // Three or more has a chance of 7.019%, of which just three is 5.740%.
  // And (7.019 - 2.5) / 5.740 is 0.787.
  expect Section(Odds(10, Chance(1, 10)), :usual) == Section { tries: 10, low: 0, high: 3787 }
}

test "the funnel has no width when nothing ever succeeds" {
  expect Funnel([Score(0, 1), Score(0, 90)], :usual).sections.all(it => it.high == 0)
}
