// All that the page says about each place: its rank, its chance range, and whether it's outside.
import ./chance { ChanceRange, Level, Verdict, is_rare_among }
import ./league { League }
import ./odds { Odds }
import ./ranking
import ./score { Score, overall_rate }

pub type Standing {
  pub readonly name: Text,
  pub readonly score: Score,
  pub readonly rank: Int,
  pub readonly is_tied: Bool,
  pub readonly range: ChanceRange,
  // Luck would seldom do this well, even with a chance for every place in the league.
  pub readonly is_rare_for_anybody: Bool,
}
  claim @range.tries == @score.tries

spec fn are_equal(a: Score, b: Score) -> Bool { a.successes * b.tries == b.successes * a.tries }

// The standings are in the league's own order.
pub fn standings_of(league: League, level: Level) -> List<Standing> {
  claim result.size == league.places.size
  claim every i, place in league.places {
    result[i].name == place.name
      and result[i].score == place.score
      and result[i].rank == ranking.ranks(league.scores())[i]
  }

  // A place gets an equals sign just when another has the same fraction.
  claim every i, a in result {
    a.is_tied == any j, b in result { j != i and are_equal(a.score, b.score) }
  }

  // Each place has the range for its own size, at the whole league's rate.
  claim every i, place in league.places {
    result[i].range == ChanceRange(Odds(place.score.tries, overall_rate(league.scores())), level)
  }

  claim every i, place in league.places {
    result[i].is_rare_for_anybody == is_rare_among(
      league.places.size,
      place.score.successes,
      Odds(place.score.tries, overall_rate(league.scores())),
      level,
    )
  }

  scores = league.scores()
  (ranks, chance) = (ranking.ranks(scores), overall_rate(scores))
  prove every i, a in scores {
    every j, b in scores { (ranks[i] == ranks[j]) == are_equal(a, b) }
  }

  var standings = List<Standing>()
  for i, place in league.places {
    invariant standings.size == i
    invariant every at, done in standings {
      done.score == scores[at] and done.is_tied == has_a_tie(at, ranks)
    }

    odds = Odds(place.score.tries, chance)
    is_tied = has_a_tie(i, ranks)
    standings.push(Standing {
      name: place.name,
      score: place.score,
      rank: ranks[i],
      is_tied,
      range: ChanceRange(odds, level),
      is_rare_for_anybody: is_rare_among(scores.size, place.score.successes, odds, level),
    })
  }

  standings
}

fn has_a_tie(index: Size, ranks: [Int]) -> Bool {
  require index < ranks.size
  claim result == any other, rank in ranks { other != index and rank == ranks[index] }

  ranks[..index].has(ranks[index]) or ranks[index + 1..].has(ranks[index])
}

pub fn Standing.verdict(self) -> Verdict {
  claim @range.gives(@score, result)

  @range.verdict(@score)
}
