import ./score { Chance, max_tries, overall_rate }

fn limits(tries: Tries, chance: Chance, level: Level = :usual) -> (Int, Int) {
  range = ChanceRange(Odds(tries, chance), level)
  (range.low, range.high)
}

// These were worked out separately, from binomial coefficients in exact arithmetic.
test "the range is the exact binomial one" {
  expect limits(10, Chance(1, 10)) == (0, 3)
  expect limits(10, Chance(1, 10), level: :strict) == (0, 5)
  expect limits(5, Chance(1, 2)) == (0, 5)
  expect limits(6, Chance(1, 2)) == (1, 5)
  expect limits(100, Chance(1, 2)) == (40, 60)
  expect limits(100, Chance(1, 2), level: :strict) == (35, 65)
  expect limits(40, Chance(23, 25)) == (33, 40)
  expect limits(3000, Chance(1, 1000)) == (0, 7)
  expect limits(5000, Chance(1, 10)) == (459, 542)
}

test "a result that's exactly as rare as the limit gets the benefit of the doubt" {
  expect limits(1, Chance(1, 40)) == (0, 1)
  expect limits(1, Chance(39, 40)) == (0, 1)
  expect limits(1, Chance(249, 10000)) == (0, 0)
  expect limits(3, Chance(1, 10), level: :strict) == (0, 3)
  expect limits(3, Chance(9, 10), level: :strict) == (0, 3)
}

test "luck has no room when every try fails, or every try succeeds" {
  expect limits(50, Chance(0, 1)) == (0, 0)
  expect limits(50, Chance(1, 1)) == (50, 50)
}

test "at the largest size, the range is 1.95996 standard deviations each way" {
  expect limits(max_tries, Chance(1, 2)) == (1_000_000_000 - 43_826, 1_000_000_000 + 43_826)
}

test "both ends of the range are inside it" {
  range = ChanceRange(Odds(100, Chance(1, 2)), :usual)
  verdicts = [39, 40, 60, 61].map(count => range.verdict(Score(count, 100)))
  expect verdicts == [:below, :within, :within, :above]
}

// The chance of fewer than `count`, from the textbook's formula. It's good to about 13 decimals.
fn plainly_fewer(count: Int, tries: Int, chance: F64) -> F64 {
  var exactly = (F64(tries) * (-chance).log1p()).exp(), sum = 0.0
  for done in 0..count {
    sum += exactly
    exactly *= F64(tries - done) / F64(done + 1) * chance / (1.0 - chance)
  }

  sum
}

// The chance for one try at which `plainly_fewer` falls to `wanted`.
fn chance_giving(wanted: F64, count: Int, tries: Int) -> F64 {
  var low = 0.0, high = 1.0
  for _ in 0..120 {
    middle = (low + high) / 2.0
    if plainly_fewer(count, tries, middle) > wanted { low = middle } else { high = middle }
  }

  low
}

// A table with these totals, in as few places as will hold them.
fn table_of(successes: Int, tries: Int) -> List<Score> {
  List.filled_by(tries.ceil_div(max_tries), i => {
    size = min(tries - i * max_tries, max_tries)
    Score((successes - i * max_tries).clamp(0, size), size)
  })
}

type Few = Int where 1 <= it <= 150

// A close call is too rare to draw, so this works back to a table that makes one. Luck matches the
// place's result a hair more often than the limit, and then less often by the README's margin.
// A "hit" is the rarer outcome, which may be failure.
test "however close the call, a place is outside only if it truly is" (size: Tries, few: Few) {
  (level, has_many, hits_are_failures) = (each(Level.all), each(true, false), each(true, false))
  (spare, is_outside) = each((1e-12, false), (-2e-9, true))
  (tries, hits) = (max(size, 2 * few - 1), if has_many { few } else { few - 1 })
  tail = 1.0 / F64(level.rarity) + spare
  chance = chance_giving(if has_many { 1.0 - tail } else { tail }, few, tries)

  all_hits = (chance * 1e12).ceil()
  all_tries =
    (all_hits / chance + (if has_many == is_outside { 1.0 } else { 0.0 })).to_int_clamped()
  (all_successes, successes) = if hits_are_failures {
    (all_tries - all_hits.to_int_clamped(), tries - hits)
  } else {
    (all_hits.to_int_clamped(), hits)
  }

  range = ChanceRange(Odds(tries, overall_rate(table_of(all_successes, all_tries))), level)
  expect (range.verdict(Score(successes, tries)) != :within) == is_outside
}

// Luck goes 4.75 standard deviations out once in a million. These are 4.70 and 4.80.
test "the largest place is judged among the most places at the strictest level" {
  odds = Odds(2_000_000_000, Chance(1, 2))
  expect not is_rare_among(max_places, 1_000_105_095, odds, :strict)
  expect is_rare_among(max_places, 1_000_107_331, odds, :strict)
}
