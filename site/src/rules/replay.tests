import ./odds { Odds }
import ./score { Chance, max_tries }

test "a sure thing always succeeds, and a hopeless one never does" (tries: Tries, seed: u32) {
  var rng = random.new(seed)
  expect replay([Score(0, tries)], 1.0, edit rng) == [Score(tries, tries)]
  expect replay([Score(tries, tries)], 0.0, edit rng) == [Score(0, tries)]
}

// The draws and the odds share no code. This is a Kolmogorov-Smirnov test, which a correct pair
// fails for about one seed in a thousand.
test "replays follow the odds that the funnel is drawn from" {
  tries = each(1, 10, 19, 20, 33, 34, 70, 500, 5000, max_tries)
  chance = each(Chance(1, 50), Chance(1, 2), Chance(9, 10))
  years = 4000
  var rng = random.new(7)
  draws = replay(List.filled(years, Score(0, tries)), chance.rate(), edit rng)
  odds = Odds(tries, chance)
  for i, count in draws.map(score => score.successes).sorted() {
    expect F64(i + 1) / F64(years) - odds.share(odds.at_most(count)) < 0.031
    expect F64(years - i) / F64(years) - odds.share(odds.at_least(count)) < 0.031
  }
}

// This takes in the rarest chances that a table can have, and both sides of where the method
// changes.
test "replays follow the odds when successes or failures are rare" {
  set_time_limit(120s)
  (tries, are_failures_rare) = (each(30, 1000, 200_000, max_tries), each(false, true))
  in_1000_years = each(1, 50, 500, 3000, 9900, 10_100, 25_000)
  all_tries = tries * 1000
  chance =
    Chance(if are_failures_rare { all_tries - in_1000_years } else { in_1000_years }, all_tries)

  years = 40_000
  var rng = random.new(7)
  draws =
    replay(List.filled(years, Score(0, tries)), chance.rate(), edit rng).map(it => it.successes)
  odds = Odds(tries, chance)
  for count in odds.fewest..=odds.most() {
    seen = F64(draws.count(it => it <= count)) / F64(years)
    expect seen.is_near(odds.share(odds.at_most(count)), 0.011)
  }

  // That can't tell one year in a thousand from none, and this can.
  rare = draws.sum(it => if are_failures_rare { tries - it } else { Int(it) })
  expected = F64(in_1000_years * years / 1000)
  expect F64(rare).is_near(expected, 4.0 * expected.sqrt())
}
