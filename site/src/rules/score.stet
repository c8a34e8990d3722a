// A score is a number of successes out of a number of tries. Scores are compared as exact
// fractions, so rounding can neither make a tie nor break one.
import json { Json }

// This has room for the population of any country, and two such counts can still be multiplied.
pub const max_tries = 2_000_000_000

pub type Tries = Int where 1 <= it <= max_tries
pub type Successes = Int where 0 <= it <= max_tries

pub data Score { successes: Successes, tries: Tries } where successes <= tries

pub Score is Json

pub fn Score.new(successes: Successes, tries: Tries) -> Score {
  require successes <= tries

  Score { successes, tries }
}

// This is for drawing and printing. No rank or verdict depends on it.
pub fn Score.rate(self) -> F64 { F64(@successes) / F64(@tries) }

pub fn Score.beats(self, other: Score) -> Bool {
  @successes * other.tries > other.successes * @tries
}

// The chance that one try succeeds, if every try everywhere has the same chance.
pub fn overall_rate(scores: [Score]) -> F64 {
  if scores.is_empty() { return 0.0 }
  F64(scores.sum(score => Int(score.successes))) / F64(scores.sum(score => Int(score.tries)))
}
