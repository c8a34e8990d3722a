import ./odds { Odds }
import ./score { Chance, max_tries }

test "a sure thing always succeeds, and a hopeless one never does" (tries: Tries, seed: u32) {
  var rng = random.new(seed)
  expect replay([Score(0, tries)], 1.0, edit rng) == [Score(tries, tries)]
  expect replay([Score(tries, tries)], 0.0, edit rng) == [Score(0, tries)]
}

// The draws and the odds share no code. This is a Kolmogorov-Smirnov test, which a correct pair
// fails for about one seed in a thousand.
test "replays follow the odds that the funnel is drawn from" {
  tries = each(1, 10, 19, 20, 33, 34, 70, 500, 5000, max_tries)
  chance = each(Chance(1, 50), Chance(1, 2), Chance(9, 10))
  years = 4000
  var rng = random.new(7)
  draws = replay(List.filled(years, Score(0, tries)), chance.rate(), edit rng)
  odds = Odds(tries, chance)
  for i, count in draws.map(score => score.successes).sorted() {
    expect F64(i + 1) / F64(years) - odds.share(odds.at_most(count)) < 0.031
    expect F64(years - i) / F64(years) - odds.share(odds.at_least(count)) < 0.031
  }
}
