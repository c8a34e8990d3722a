import ../samples { league_from }

test "the same rate is luck in a small place, and isn't in a large one" {
  league = league_from([Score(2, 10), Score(958, 9790), Score(40, 200)])
  found = standings_of(league, :usual).map(it => (it.rank, it.verdict()))
  expect found == [(1, :within), (3, :within), (1, :above)]
}

test "only equal fractions are tied, and each verdict names its own side" {
  league = league_from([Score(90, 100), Score(90, 400), Score(180, 200)])
  found = standings_of(league, :usual).map(it => (it.is_tied, it.verdict()))
  expect found == [(true, :above), (false, :below), (true, :above)]
}
