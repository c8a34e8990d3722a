// All that the page says about each place: its rank, its chance range, and whether it's outside.
import ./chance { ChanceRange, Level, Verdict }
import ./league { League }
import ./odds { Odds }
import ./ranking
import ./score { Score, overall_rate }

pub type Standing {
  pub readonly name: Text,
  pub readonly score: Score,
  pub readonly rank: Int,
  pub readonly range: ChanceRange,
}
  claim @range.tries == @score.tries

// The standings are in the league's own order.
pub fn standings_of(league: League, level: Level) -> List<Standing> {
  claim result.size == league.places.size
  claim every i, place in league.places {
    result[i].name == place.name
      and result[i].score == place.score
      and result[i].rank == ranking.ranks(league.scores())[i]
  }

  // Each place has the range for its own size, at the whole league's rate.
  claim every i, place in league.places {
    result[i].range == ChanceRange(Odds(place.score.tries, overall_rate(league.scores())), level)
  }

  scores = league.scores()
  (ranks, chance) = (ranking.ranks(scores), overall_rate(scores))
  var standings = List<Standing>()
  for i, place in league.places {
    range = ChanceRange(Odds(place.score.tries, chance), level)
    standings.push(Standing { name: place.name, score: place.score, rank: ranks[i], range })
  }

  standings
}

pub fn Standing.verdict(self) -> Verdict {
  claim (result == :within) == (@range.low <= @score.successes <= @range.high)

  @range.verdict(@score)
}

pub fn Standing.is_tied(self, standings: [Standing]) -> Bool {
  standings.count(other => other.rank == @rank) > 1
}
