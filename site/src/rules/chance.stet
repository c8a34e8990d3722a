// The chance range: the numbers of successes that luck usually gives a place of one size.
import ./league { max_places }
import ./odds { Odds }
import ./score { Score, Successes, Tries }

// A result is outside the range if luck goes that far, that way, in under 1 of `rarity` years. A
// call that's too close for the odds to settle is inside.
pub table Level | rarity: Int | label: Str {
  usual         | 40          | "95%"
  strict        | 1000        | "99.8%"
}

// The claims below read `rarity` as the code does, so this holds it to what the page promises.
claim Level.usual.rarity == 40 and Level.strict.rarity == 1000

pub table Verdict | label: Str {
  below           | "Below the range"
  within          | "Within luck"
  above           | "Above the range"
}

pub type ChanceRange {
  pub readonly tries: Tries,
  pub readonly low: Successes,
  pub readonly high: Successes,
}
  claim @low <= @high <= @tries

pub fn ChanceRange.new(odds: Odds, level: Level) -> ChanceRange {
  claim result.tries == odds.tries
  spec doubt = odds.total() / 1_000_000_000
  claim every count: Successes {
    (count < result.low) == ((odds.at_most(count) + doubt) * level.rarity < odds.total())
  }

  claim every count: Successes {
    (count > result.high) == ((odds.at_least(count) + doubt) * level.rarity < odds.total())
  }

  // Luck alone seldom puts a place under suspicion: at most 5% of the odds lie outside, or 0.2%.
  spec outside = 2 * odds.total() - odds.at_least(result.low) - odds.at_most(result.high)
  claim outside * 1000 <= odds.total() * (if level == :usual { 50 } else { 2 })

  rare_below = odds.total().ceil_div(level.rarity) - odds.doubt()
  var low = odds.fewest, high = odds.most()
  while odds.at_most(low) < rare_below { low += 1 }
  while odds.at_least(high) < rare_below { high -= 1 }
  ChanceRange { tries: odds.tries, low, high }
}

// The range is for the score's own size, and the verdict names the side of it that the score is on.
pub spec fn ChanceRange.gives(self, score: Score, verdict: Verdict) -> Bool {
  score.tries == @tries
    and (verdict == :below) == (score.successes < @low)
    and (verdict == :above) == (score.successes > @high)
}

pub fn ChanceRange.verdict(self, score: Score) -> Verdict {
  // A place is never judged by the range for some other size.
  require score.tries == @tries
  claim @gives(score, result)

  if score.successes < @low { return :below }
  if score.successes > @high { return :above }
  :within
}

// A winner is only picked out afterwards, so luck has as many chances as there are places. A call
// that's too close for the odds to settle isn't rare.
pub fn is_rare_among(places: Size, count: Successes, odds: Odds, level: Level) -> Bool {
  require 1 <= places <= max_places
  spec doubt = odds.total() / 1_000_000_000
  claim result == ((odds.at_least(count) + doubt) * places * level.rarity < odds.total())

  // Such a result is above its own range too, so the story never doubts a place that isn't gold.
  claim not result or count > ChanceRange(odds, level).high

  odds.at_least(count) + odds.doubt() < odds.total().ceil_div(places * level.rarity)
}
