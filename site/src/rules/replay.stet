// An imaginary year, in which every try has the same chance.
import random { Rng }
import ./score { Score, Successes, Tries }

// Up to this many tries are quicker to play one at a time.
const few_tries = 32

pub fn replay(scores: [Score], chance: F64, edit rng: Rng) -> List<Score> {
  claim result.size == scores.size
  claim every i, real in scores { result[i].tries == real.tries }
  claim every i, real in scores { 0 <= result[i].successes <= real.tries }

  var year = List<Score>()
  for real in scores {
    year.push(Score(draw_successes(real.tries, chance, edit rng), real.tries))
  }

  year
}

// Think of each try as a random point from 0 to 1, which succeeds if it's under `chance`. Drawing
// just the middle point settles half of them at once, so a billion tries take about 25 draws.
// This is exact, and is from Knuth's Seminumerical Algorithms, section 3.4.1.
fn draw_successes(tries: Tries, chance: F64, edit rng: Rng) -> Successes {
  claim result <= tries

  var successes = 0, unsettled = Int(tries), line = chance
  while unsettled > few_tries {
    lower_half = unsettled / 2 + 1
    middle = draw_point(lower_half, unsettled, edit rng)
    if middle < line {
      successes += lower_half
      unsettled -= lower_half
      line = (line - middle) / (1.0 - middle)
    } else {
      unsettled = lower_half - 1
      line /= middle
    }
  }

  for _ in 0..unsettled {
    if rng.chance(line) { successes += 1 }
  }

  successes
}

// The point that comes at `position`, counting from 1, when `count` random points are sorted.
fn draw_point(position: Int, count: Int, edit rng: Rng) -> F64 {
  before = draw_gamma(F64(position), edit rng)
  before / (before + draw_gamma(F64(count + 1 - position), edit rng))
}

// This is Marsaglia and Tsang's method, which needs a shape of at least 1.
fn draw_gamma(shape: F64, edit rng: Rng) -> F64 {
  scale = shape - 1.0 / 3.0
  loop {
    normal = rng.normal()
    cube = (1.0 + normal / (9.0 * scale).sqrt()).powi(3)
    if cube <= 0.0 { continue }
    limit = normal * normal / 2.0 + scale * (1.0 - cube + cube.ln())
    if rng.float().ln() < limit { return scale * cube }
  }
}
