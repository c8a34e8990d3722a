// A ledger is a whole table, as it's saved and shared. It has a league for each of its years, or
// else one league with no year.
import format { Flat }
import json { Json }
import ./heading { Headings }
import ./league { League, Place }
import ./pool { pool_of, pooled, successes_of, tries_of }
import ./refusal { Refusal }

pub const max_years = 20

pub type Year = Text where not it.is_empty()

// `undated` is flat, so that a table that was saved before there were years reads as it is.
pub type Ledger { undated: Flat<League>, dated: Map<Year, League> = Map() }
  claim @undated.value.places.is_empty() or @dated.is_empty()
  claim @dated.size <= max_years
  // A year disappears with its last place.
  claim every _, league in @dated { not league.places.is_empty() }
  claim @dated.is_empty() or can_be_pooled(@dated)

pub Ledger is Json

pub fn Ledger.new(take undated: League) -> Ledger { Ledger { undated: Flat(undated) } }

pub fn Ledger.headings(self) -> Headings { @undated.value.headings }

pub fn Ledger.is_empty(self) -> Bool { @undated.value.places.is_empty() and @dated.is_empty() }

pub fn Ledger.years(self) -> List<Year> {
  claim result.is_sorted()
  claim every year: Year { result.has(year) == not @league_of(year).places.is_empty() }

  @dated.keys().sorted()
}

// With no year, these are the places that have none.
pub fn Ledger.league_of(self, year: Year?) -> League {
  label = year else return @undated.value
  @dated.get(label) else League(@headings())
}

pub fn Ledger.all_years(self) -> League {
  claim if @years().is_empty() { result == @league_of(none) }
  claim @years().is_empty() or every name: Text {
    tries_of(name, result.places) == @years().sum(year => tries_of(name, @league_of(year).places))
      and successes_of(name, result.places)
        == @years().sum(year => successes_of(name, @league_of(year).places))
  }

  if @dated.is_empty() { return @undated.value }
  pooled(@headings(), places_in(@dated)) catch _ { panic("a ledger's years can be pooled") }
}

fn places_in(dated: Map<Year, League>) -> List<Place> {
  spec leagues = dated.keys().sorted().map(year => dated[year])
  claim every name: Text {
    tries_of(name, result) == leagues.sum(league => tries_of(name, league.places))
      and successes_of(name, result) == leagues.sum(league => successes_of(name, league.places))
  }

  var places = List<Place>()
  for i, year in dated.keys().sorted() {
    invariant every name: Text {
      tries_of(name, places) == leagues[..i].sum(league => tries_of(name, league.places))
        and successes_of(name, places)
          == leagues[..i].sum(league => successes_of(name, league.places))
    }

    places.extend(dated[year].places)
  }

  places
}

fn can_be_pooled(dated: Map<Year, League>) -> Bool {
  _ = pool_of(places_in(dated)) catch _ { return false }
  true
}

pub spec fn Ledger.differs_only_in(self, year: Year?, earlier: Ledger) -> Bool {
  every other: Year? {
    other == year or @league_of(other).places == earlier.league_of(other).places
  }
}

// Replaces one year's places. Places that have a year are never mixed with places that don't.
pub fn Ledger.put(edit self, year: Year?, league: League) {
  claim if fails { identical(self, old self) } else { @league_of(year).places == league.places }
  claim @differs_only_in(year, old self)

  label = year else {
    if not @dated.is_empty() { fail Refusal.mixed_years }
    @undated = Flat(league)
    return
  }

  if not @undated.value.places.is_empty() { fail Refusal.mixed_years }
  var dated = @dated
  if league.places.is_empty() { dated.swap_remove(label) } else { dated[label] = league }
  if dated.size > max_years { fail Refusal.too_many_years }
  _ = pool_of(places_in(dated))
  @dated = dated
}

// `seen` is the place as its editor saw it, or none for a new one.
pub fn Ledger.save(edit self, year: Year?, seen: Place?, place: Place) {
  spec places = (old self).league_of(year).places
  claim @differs_only_in(year, old self)
  claim if fails {
    identical(self, old self)
  } else if seen is some(original) {
    places.has(original)
      and @league_of(year).places == places.map(it => if it == original { place } else { it })
  } else {
    @league_of(year).places == places + [place]
  }

  var league = @league_of(year)
  match seen {
    some(original) => league.change(original, place)
    none => league.add(place)
  }

  @put(year, league)
}

pub fn Ledger.remove(edit self, year: Year?, seen: Place) {
  spec places = (old self).league_of(year).places
  claim @differs_only_in(year, old self)
  claim if fails {
    identical(self, old self)
  } else {
    any i, gone in places {
      gone == seen and @league_of(year).places == places[..i] + places[i + 1..]
    }
  }

  var league = @league_of(year)
  league.remove(seen)
  @put(year, league)
}
