// Who comes first and last. This takes one look at each score, where ranking compares every pair,
// so it's quick enough to run for thousands of imaginary years.
import ./score { Score }

pub data Finish { is_first: Bool = false, is_last: Bool = false }

pub fn finishes(scores: [Score]) -> List<Finish> {
  claim result.size == scores.size
  claim every i, score in scores {
    result[i].is_first == every other in scores { not other.beats(score) }
  }

  claim every i, score in scores {
    result[i].is_last == every other in scores { not score.beats(other) }
  }

  claim if not scores.is_empty() {
    result.any(it => it.is_first) and result.any(it => it.is_last)
  }

  if scores.is_empty() { return [] }
  (best, worst) = (best_of(scores), worst_of(scores))

  scores.map(score => Finish { is_first: not best.beats(score), is_last: not score.beats(worst) })
}

fn best_of(scores: [Score]) -> Score {
  require not scores.is_empty()
  claim scores.has(result) and every other in scores { not other.beats(result) }

  var best = 0
  for i, score in scores {
    if score.beats(scores[best]) { best = i }
  }

  scores[best]
}

fn worst_of(scores: [Score]) -> Score {
  require not scores.is_empty()
  claim scores.has(result) and every other in scores { not result.beats(other) }

  var worst = 0
  for i, score in scores {
    if scores[worst].beats(score) { worst = i }
  }

  scores[worst]
}
