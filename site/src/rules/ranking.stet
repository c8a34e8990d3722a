// Ranks as a sports league gives them. After two scores share second place, the next is fourth.
import ./score { Score, order_carries }

pub fn ranks(scores: [Score]) -> List<Int> {
  claim result.size == scores.size
  claim every i, score in scores { result[i] == 1 + scores.count(other => other.beats(score)) }

  // Equal fractions always share a rank.
  claim every i, a in scores {
    every j, b in scores {
      if a.successes * b.tries == b.successes * a.tries { result[i] == result[j] }
    }
  }

  // Nobody is ranked level with a smaller fraction, or behind one.
  claim every i, a in scores {
    every j, b in scores {
      if a.successes * b.tries > b.successes * a.tries { result[i] < result[j] }
    }
  }

  prove every a in scores {
    every b in scores {
      (if not b.beats(a) { ahead_of(a, scores) <= ahead_of(b, scores) })
        and (if a.beats(b) { ahead_of(a, scores) < ahead_of(b, scores) })
    }
  } by {
    fewer_are_ahead(a, b, scores)
  }

  scores.map(score => 1 + ahead_of(score, scores))
}

fn ahead_of(score: Score, scores: [Score]) -> Size { scores.count(other => other.beats(score)) }

proof fn fewer_are_ahead(a: Score, b: Score, scores: [Score]) {
  claim if not b.beats(a) { ahead_of(a, scores) <= ahead_of(b, scores) }
  claim if a.beats(b) and scores.has(a) { ahead_of(a, scores) < ahead_of(b, scores) }

  if scores.size > 0 {
    order_carries(scores[scores.size - 1], a, b)
    fewer_are_ahead(a, b, scores[..scores.size - 1])
  }
}
