// Each place's counts, added up over several years.
import ./league { Headings, League, Name, Place, Refusal, max_places }
import ./score { Score, max_tries }

pub spec fn tries_of(name: Text, places: [Place]) -> Int {
  places.sum(place => if place.name == name { Int(place.score.tries) } else { 0 })
}

pub spec fn successes_of(name: Text, places: [Place]) -> Int {
  places.sum(place => if place.name == name { Int(place.score.successes) } else { 0 })
}

// The sums have to make a league too, so they keep to its limits.
pub type Pool { totals: Map<Name, Score> }
  claim @totals.size <= max_places

pub fn Pool.new() -> Pool { Pool { totals: Map() } }

pub fn Pool.add(edit self, place: Place) {
  so_far = @totals.get(place.name) else {
    if @totals.size == max_places { fail Refusal.full }
    @totals[place.name] = place.score
    return
  }

  if place.score.tries > max_tries - so_far.tries { fail Refusal.too_many_tries }
  @totals[place.name] =
    Score(so_far.successes + place.score.successes, so_far.tries + place.score.tries)
}

pub fn pool_of(places: [Place]) -> Pool {
  var pool = Pool()
  for place in places { pool.add(place) }
  pool
}

// The places are in the order in which they first appear.
pub fn pooled(headings: Headings, places: [Place]) -> League {
  claim if succeeds {
    every name: Text {
      tries_of(name, result.places) == tries_of(name, places)
        and successes_of(name, result.places) == successes_of(name, places)
    }
  }

  var league = League(headings)
  for name, score in pool_of(places).totals { league.add(Place { name, score }) }
  league
}
