// One real year, and how each place did in it.
import ./chance { ChanceRange, Level, Verdict }
import ./finish { Finish, finishes }
import ./league { League, Place }
import ./odds { Odds }
import ./score { Chance, Score, overall_rate }

pub type Season {
  pub readonly year: Text,
  pub readonly league: League,
  pub readonly chance: Chance,
  ends: List<Finish>,
}
  claim @chance == overall_rate(@league.scores()) and @ends == finishes(@league.scores())

pub fn Season.new(year: Str, league: League) -> Season {
  claim result.year == year and result.league == league

  Season { year, league, chance: overall_rate(league.scores()), ends: finishes(league.scores()) }
}

// A tie counts for all who share it.
pub spec fn came_first(name: Text, places: [Place]) -> Bool {
  any place in places {
    place.name == name and every other in places { not other.score.beats(place.score) }
  }
}

pub fn winners_of(places: [Place]) -> Set<Text> {
  claim every name: Text { result.has(name) == came_first(name, places) }

  var winners = Set<Text>()
  ends = finishes(places.map(place => place.score))
  for i, place in places {
    invariant every name: Text {
      winners.has(name) == any at in 0..i { places[at].name == name and ends[at].is_first }
    }

    if ends[i].is_first { winners.add(place.name) }
  }

  winners
}

pub data Outing { score: Score, finish: Finish, verdict: Verdict }

// This is none if the place was absent. The odds are slow to add up for a large place, so an outing
// is only judged when it's to be shown.
pub fn Season.outing_of(self, name: Text, level: Level) -> Outing? {
  spec places = @league.places
  claim (result is none) == every place in places { place.name != name }

  // The place is ranked among this year's, and judged by its tries and the rate in this year.
  claim if result is some(outing) {
    places.any(place => place.name == name and place.score == outing.score)
      and outing.finish.is_first == (every other in places { not other.score.beats(outing.score) })
      and outing.finish.is_last == (every other in places { not outing.score.beats(other.score) })
      and ChanceRange(Odds(outing.score.tries, overall_rate(@league.scores())), level)
        .gives(outing.score, outing.verdict)
  }

  at = try @league.places.find_where(place => place.name == name)
  score = @league.places[at].score
  range = ChanceRange(Odds(score.tries, @chance), level)
  Outing { score, finish: @ends[at], verdict: range.verdict(score) }
}
