// How much of the silverware the smallest places sweep up.
import ./history { History }
import ./score { Score }

// What the small places have between them, out of what all the places have.
pub data Share { part: Int, whole: Int }

pub fn Share.rate(self) -> F64 { F64(@part) / F64(@whole) }

// This has how many places are small, and their share of each total.
pub data Sweep { places: Int, tries: Share, firsts: Share, lasts: Share }

// The small places are the smallest third, along with any others of the same size. But a place is
// never small unless another is larger.
pub spec fn is_small(score: Score, scores: [Score]) -> Bool {
  3 * scores.count(other => other.tries < score.tries) < scores.size
    and any other in scores { other.tries > score.tries }
}

spec fn is_small_places_share(share: Share, amounts: [Int], scores: [Score]) -> Bool {
  amounts.size == scores.size
    and share.whole == amounts.sum()
    and share.part
      == range_list(0, scores.size).filter(i => is_small(scores[i], scores)).sum(i => amounts[i])
}

pub fn are_all_one_size(scores: [Score]) -> Bool {
  claim result == every a in scores {
    every b in scores { a.tries == b.tries }
  }

  scores.all(score => score.tries == scores[0].tries)
}

pub fn sweep_of(history: History) -> Sweep? {
  spec real = history.real
  claim (result is none) == (history.years == 0 or are_all_one_size(real))
  claim if result is some(sweep) {
    sweep.places == real.count(score => is_small(score, real))
      and is_small_places_share(sweep.tries, real.map(score => Int(score.tries)), real)
      and is_small_places_share(sweep.firsts, history.trophies.map(won => won.firsts), real)
      and is_small_places_share(sweep.lasts, history.trophies.map(won => won.lasts), real)
  }

  // The story never speaks of no places, or calls them all small.
  claim if result is some(sweep) { 0 < sweep.places < real.size }

  // Nor does it take a share of nothing.
  claim if result is some(sweep) {
    sweep.tries.whole > 0 and sweep.firsts.whole > 0 and sweep.lasts.whole > 0
  }

  if history.years == 0 or are_all_one_size(history.real) { return none }
  small = small_positions(history.real)
  prove history.trophies.sum(won => won.firsts) > 0
  prove history.trophies.sum(won => won.lasts) > 0

  Sweep {
    places: small.size,
    tries: share_at(small, history.real.map(score => Int(score.tries))),
    firsts: share_at(small, history.trophies.map(won => won.firsts)),
    lasts: share_at(small, history.trophies.map(won => won.lasts)),
  }
}

fn small_positions(scores: [Score]) -> List<Int> {
  require not are_all_one_size(scores)
  claim result == range_list(0, scores.size).filter(i => is_small(scores[i], scores))
  claim 0 < result.size < scores.size

  limit = size_limit(scores)
  positions = List.filled_by(scores.size, i => i)
  prove positions == range_list(0, scores.size)
  positions.filter(i => scores[i].tries <= limit)
}

fn size_limit(scores: [Score]) -> Int {
  require not are_all_one_size(scores)
  claim every score in scores { (score.tries <= result) == is_small(score, scores) }
  claim any score in scores { score.tries <= result }
  claim any score in scores { score.tries > result }

  by_size = scores.sorted_by(score => score.tries)
  cut = scores.size.ceil_div(3) - 1
  prove every score in scores {
    (scores.count(other => other.tries < score.tries) <= cut) == (score.tries <= by_size[cut].tries)
  } by {
    few_are_smaller(scores, by_size, cut, score)
  }

  min(by_size[cut].tries, by_size[scores.size - 1].tries - 1)
}

proof fn few_are_smaller(scores: [Score], by_size: [Score], cut: Int, score: Score) {
  require is_permutation(by_size, scores) and 0 <= cut < by_size.size
  require every later in 0..by_size.size {
    every earlier in 0..later { by_size[earlier].tries <= by_size[later].tries }
  }

  claim (scores.count(other => other.tries < score.tries) <= cut)
    == (score.tries <= by_size[cut].tries)

  if score.tries <= by_size[cut].tries {
    prove by_size[cut..].count(other => other.tries < score.tries) == 0
  } else {
    prove by_size[..cut + 1].count(other => other.tries < score.tries) == cut + 1
  }
}

fn share_at(positions: [Int], amounts: [Int]) -> Share {
  Share { part: positions.sum(i => amounts[i]), whole: amounts.sum() }
}
