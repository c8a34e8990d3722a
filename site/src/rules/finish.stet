// Who comes first and last. This takes one look at each score, where ranking compares every pair,
// so it's quick enough to run for thousands of imaginary years.
import ./score { Score, order_carries }

pub data Finish { is_first: Bool = false, is_last: Bool = false }

pub fn finishes(scores: [Score]) -> List<Finish> {
  claim result.size == scores.size
  claim every i, score in scores {
    result[i].is_first == every other in scores { not other.beats(score) }
  }

  claim every i, score in scores {
    result[i].is_last == every other in scores { not score.beats(other) }
  }

  if scores.is_empty() { return [] }
  (best, worst) = (best_of(scores), worst_of(scores))
  prove every score in scores {
    every other in scores {
      (if other.beats(score) { best.beats(score) })
        and (if score.beats(other) { score.beats(worst) })
    }
  } by {
    order_carries(best, other, score)
    order_carries(score, other, worst)
  }

  scores.map(score => Finish { is_first: not best.beats(score), is_last: not score.beats(worst) })
}

fn best_of(scores: [Score]) -> Score {
  require not scores.is_empty()
  claim scores.has(result) and every other in scores { not other.beats(result) }

  var best = 0
  for i, score in scores {
    invariant every j in 0..i { not scores[j].beats(scores[best]) }

    if score.beats(scores[best]) {
      prove every j in 0..i { not scores[j].beats(score) } by {
        order_carries(scores[j], score, scores[best])
      }

      best = i
    }
  }

  scores[best]
}

fn worst_of(scores: [Score]) -> Score {
  require not scores.is_empty()
  claim scores.has(result) and every other in scores { not result.beats(other) }

  var worst = 0
  for i, score in scores {
    invariant every j in 0..i { not scores[worst].beats(scores[j]) }

    if scores[worst].beats(score) {
      prove every j in 0..i { not score.beats(scores[j]) } by {
        order_carries(scores[worst], score, scores[j])
      }

      worst = i
    }
  }

  scores[worst]
}
