// Every place against every real year.
import ./chance { Level }
import ./league { Place }
import ./ledger { Ledger }
import ./season { Outing, Season, came_first, winners_of }

// `tries` is for all the years together.
pub data Career { name: Text, tries: Int, firsts: Int }

pub spec fn firsts_of(name: Text, years: [List<Place>]) -> Int {
  years.count(places => came_first(name, places))
}

spec fn Career.may_precede(self, other: Career) -> Bool {
  if @firsts != other.firsts { return @firsts > other.firsts }
  if @tries != other.tries { @tries < other.tries } else { @name <= other.name }
}

pub type TrackRecord { pub readonly seasons: List<Season>, pub readonly careers: List<Career> }
  claim every career in @careers {
    career.firsts == firsts_of(career.name, @seasons.map(season => season.league.places))
  }
  // Places go by most firsts, then fewest tries, then name.
  claim every i in 1..@careers.size { @careers[i - 1].may_precede(@careers[i]) }
  claim every later in 0..@careers.size {
    every earlier in 0..later { @careers[earlier].name != @careers[later].name }
  }

pub fn TrackRecord.new(ledger: Ledger) -> TrackRecord {
  claim result.seasons.size == ledger.years().size and every i, year in ledger.years() {
    result.seasons[i].year == year and result.seasons[i].league == ledger.league_of(year)
  }

  claim result.careers.size == ledger.all_years().places.size
  claim every place in ledger.all_years().places {
    any career in result.careers {
      career.name == place.name and career.tries == place.score.tries
    }
  }

  seasons = ledger.years().map(year => Season(year, ledger.league_of(year)))
  winners = seasons.map(season => winners_of(season.league.places))
  careers = ledger.all_years().places.map(place => Career {
    name: place.name,
    tries: place.score.tries,
    firsts: winners.count(names => names.has(place.name)),
  })

  spec years = seasons.map(season => season.league.places)
  prove every career in careers { career.firsts == firsts_of(career.name, years) }

  TrackRecord { seasons, careers: careers.sorted_by(it => (-it.firsts, it.tries, it.name)) }
}

// There's one for each year, in order.
pub fn TrackRecord.outings_of(self, name: Text, level: Level) -> List<Outing?> {
  claim result.size == @seasons.size
  claim every i, season in @seasons { result[i] == season.outing_of(name, level) }

  @seasons.map(season => season.outing_of(name, level))
}

// The real years in which the top place was above its range.
pub fn TrackRecord.top_years_above(self, level: Level) -> Int {
  top = @careers.first() else return 0
  @seasons.count(season => season.outing_of(top.name, level)?.verdict == :above)
}
