// The binomial distribution: how likely each number of successes is, when every try has the same
// chance. Each number gets a whole weight, so that the rules built on this are free of rounding.
import ./score { Chance, Score, Successes, Tries }

// The weight of the likeliest number. A number whose weight would be under 1 is left out.
const peak_weight = 10_000_000_000

// `running[i]` is the weight of all the numbers below `fewest + i`.
pub type Odds { pub readonly tries: Tries, pub readonly fewest: Successes, running: List<Int> }
  claim @running.size >= 2 and @fewest + @running.size - 2 <= @tries
  claim @running[0] == 0 and @running[@running.size - 1] > 0
  claim every later in 0..@running.size {
    every earlier in 0..later { @running[earlier] <= @running[later] }
  }

pub fn Odds.new(tries: Tries, chance: Chance) -> Odds {
  claim result.tries == tries

  likeliest = Int(min(i128(tries + 1) * chance.successes / chance.tries, tries))
  (won, lost) = (F64(chance.successes), F64(chance.tries - chance.successes))

  // One success fewer is one failure more, so the same walk serves for both sides.
  below = weights_above(tries - likeliest, tries, lost / won)
  above = weights_above(likeliest, tries, won / lost)
  weights = below.reversed() + [Weight(peak_weight)] + above
  Odds { tries, fewest: likeliest - below.size, running: running_totals(weights) }
}

type Weight = Int where it >= 1

// Each weight comes from the one before it, which avoids the factorials of large numbers.
fn weights_above(likeliest: Successes, tries: Tries, odds_for: F64) -> List<Weight> {
  proved require likeliest <= tries
  claim likeliest + result.size <= tries

  var weights = List<Weight>(), weight = F64(peak_weight)
  for count in likeliest..tries {
    weight *= odds_for * F64(tries - count) / F64(count + 1)
    if weight < 1.0 { break }
    weights.push(weight.ceil().to_int_clamped(1, peak_weight))
  }

  weights
}

fn running_totals(weights: [Weight]) -> List<Int> {
  claim result.size == weights.size + 1 and result[0] == 0
  claim every later in 0..result.size {
    every earlier in 0..later { result[earlier] < result[later] }
  }

  var totals: List<Int> = [0]
  for at, weight in weights { totals.push(totals[at] + weight) }
  totals
}

pub fn Odds.most(self) -> Successes { @fewest + @running.size - 2 }

pub fn Odds.total(self) -> Int { @running[@running.size - 1] }

// Rounding the weights, and leaving out the faintest, moves no tail's share by as much as this.
pub fn Odds.doubt(self) -> Int { @total() / 1_000_000_000 }

// The weight of this many successes or fewer.
pub fn Odds.at_most(self, count: Successes) -> Int { @fewer_than(count + 1) }

// The weight of this many successes or more.
pub fn Odds.at_least(self, count: Successes) -> Int { @total() - @fewer_than(count) }

pub fn Odds.exactly(self, count: Successes) -> Int { @at_most(count) - @fewer_than(count) }

pub fn Odds.share(self, weight: Int) -> F64 { F64(weight) / F64(@total()) }

fn Odds.fewer_than(self, count: Int) -> Int {
  @running[(count - @fewest).clamp(0, @running.size - 1)]
}

// Minus the log of the chance that luck goes as far as this score, in its direction. It tells apart
// even the results that are too faint to have a weight. It's for outliers, so luck must have some
// room, and no verdict depends on it.
pub fn surprise_of(score: Score, chance: Chance) -> F64 {
  (won, lost) = (F64(chance.successes), F64(chance.tries - chance.successes))
  if score.rate() >= chance.rate() {
    -log_chance_of_at_least(score.successes, score.tries, won, lost)
  } else {
    -log_chance_of_at_least(score.tries - score.successes, score.tries, lost, won)
  }
}

fn log_chance_of_at_least(count: Int, tries: Int, won: F64, lost: F64) -> F64 {
  (hits, misses) = (F64(count), F64(tries - count))
  ways = (hits + misses + 1.0).ln_gamma() - (hits + 1.0).ln_gamma() - (misses + 1.0).ln_gamma()
  exactly = ways + hits * (won / (won + lost)).ln() + misses * (lost / (won + lost)).ln()

  // The rest of the tail is added up in multiples of this count's own chance.
  var tail = 1.0, weight = 1.0
  for further in count..tries {
    weight *= won / lost * F64(tries - further) / F64(further + 1)
    if weight < 1e-9 { break }
    tail += weight
  }

  exactly + tail.ln()
}
