// A score is a number of successes out of a number of tries. Scores are compared as exact
// fractions, so rounding can neither make a tie nor break one.
import json { Json }

// This has room for the population of any country, and two such counts can still be multiplied.
pub const max_tries = 2_000_000_000

pub type Tries = Int where 1 <= it <= max_tries
pub type Successes = Int where 0 <= it <= max_tries

pub data Score { successes: Successes, tries: Tries } where successes <= tries

pub Score is Json

pub fn Score.new(successes: Successes, tries: Tries) -> Score {
  require successes <= tries

  Score { successes, tries }
}

// This is for drawing and printing. No rank or verdict depends on it.
pub fn Score.rate(self) -> F64 {
  claim 0.0 <= result <= 1.0

  F64(@successes) / F64(@tries)
}

pub fn Score.beats(self, other: Score) -> Bool {
  @successes * other.tries > other.successes * @tries
}

// The chance that one try succeeds. It's an exact fraction, since a float that's close to 1 keeps
// too few digits of the chance of failure.
pub data Chance { successes: Int, tries: Int } where 0 <= successes <= tries and tries >= 1

pub fn Chance.new(successes: Int, tries: Int) -> Chance {
  require 0 <= successes <= tries and tries >= 1

  Chance { successes, tries }
}

// This is for drawing, printing and replays. No verdict depends on it.
pub fn Chance.rate(self) -> F64 { F64(@successes) / F64(@tries) }

// What one try has, if every try everywhere has the same chance.
pub fn overall_rate(scores: [Score]) -> Chance {
  claim result.successes == scores.sum(score => Int(score.successes))
  claim scores.is_empty() or result.tries == scores.sum(score => Int(score.tries))

  if scores.is_empty() { return Chance(0, 1) }
  Chance(scores.sum(score => Int(score.successes)), scores.sum(score => Int(score.tries)))
}
