// An imaginary year, in which every try has the same chance.
import random { Rng }
import ./score { Score, Successes, Tries }

pub fn replay(scores: [Score], chance: F64, edit rng: Rng) -> List<Score> {
  claim result.size == scores.size
  claim every i, real in scores { result[i].tries == real.tries }
  claim every i, real in scores { 0 <= result[i].successes <= real.tries }

  var year = List<Score>()
  for real in scores {
    year.push(Score(draw_successes(real.tries, chance, edit rng), real.tries))
  }

  year
}

// This has the same odds as playing every try, but a billion tries take no longer than a hundred.
fn draw_successes(tries: Tries, chance: F64, edit rng: Rng) -> Successes {
  // Both methods count the rarer outcome, which may be failure.
  rarer = min(chance, 1.0 - chance)
  count = if F64(tries) * rarer < 10.0 {
    draw_few(tries, rarer, edit rng)
  } else {
    draw_many(tries, rarer, edit rng)
  }

  if chance > 0.5 { tries - count } else { count }
}

// Skips from one success to the next, until the tries run out.
fn draw_few(tries: Tries, chance: F64, edit rng: Rng) -> Successes {
  claim result <= tries

  if chance <= 0.0 { return 0 }
  var tries_used = 0.0
  for count in 0..tries {
    tries_used += ((1.0 - rng.float()).ln() / (-chance).log1p()).floor() + 1.0
    if tries_used > F64(tries) { return count }
  }

  tries
}

// Proposes counts from a rough bell, and keeps each in proportion to its true chance. The method
// and its constants are BTRS, from Hörmann's "The generation of binomial random variates" (1993).
fn draw_many(tries: Tries, chance: F64, edit rng: Rng) -> Successes {
  claim result <= tries

  mean = F64(tries) * chance
  spread = (mean * (1.0 - chance)).sqrt()
  body = 1.15 + 2.53 * spread
  tails = -0.0873 + 0.0248 * body + 0.01 * chance
  loop {
    (offset, height) = (rng.float() - 0.5, rng.float())
    inset = 0.5 - offset.abs()
    proposal = ((2.0 * tails / inset + body) * offset + mean + 0.5).floor()
    count = proposal.to_int(low: 0, high: tries) else continue
    if inset >= 0.07 and height <= 0.92 - 4.2 / body { return count }

    bell = (2.83 + 5.1 / body) * spread / (tails / (inset * inset) + body)
    peak = log_weight((mean + chance).floor(), tries, chance)
    if (height * bell).ln() <= log_weight(proposal, tries, chance) - peak { return count }
  }
}

// The log of a count's chance, apart from a term that's the same for every count.
fn log_weight(count: F64, tries: Tries, chance: F64) -> F64 {
  arrangements = -(count + 1.0).ln_gamma() - (F64(tries) - count + 1.0).ln_gamma()
  arrangements + count * (chance / (1.0 - chance)).ln()
}
