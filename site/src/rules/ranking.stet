// Ranks as a sports league gives them. After two scores share second place, the next is fourth.
import ./score { Score }

pub fn ranks(scores: [Score]) -> List<Int> {
  claim result.size == scores.size
  claim every i, score in scores { result[i] == 1 + scores.count(other => other.beats(score)) }

  // Equal fractions always share a rank.
  claim every i, a in scores {
    every j, b in scores {
      if a.successes * b.tries == b.successes * a.tries { result[i] == result[j] }
    }
  }

  // Nobody is ranked level with a smaller fraction, or behind one.
  claim every i, a in scores {
    every j, b in scores {
      if a.successes * b.tries > b.successes * a.tries { result[i] < result[j] }
    }
  }

  scores.map(score => 1 + ahead_of(score, scores))
}

fn ahead_of(score: Score, scores: [Score]) -> Size { scores.count(other => other.beats(score)) }
