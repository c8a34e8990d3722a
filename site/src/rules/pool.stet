// Each place's counts, added up over several years.
import ./heading { Headings }
import ./league { League, Name, Place, max_places }
import ./refusal { Refusal }
import ./score { Score, max_tries }

pub spec fn tries_of(name: Text, places: [Place]) -> Int {
  places.sum(place => if place.name == name { Int(place.score.tries) } else { 0 })
}

pub spec fn successes_of(name: Text, places: [Place]) -> Int {
  places.sum(place => if place.name == name { Int(place.score.successes) } else { 0 })
}

// The sums have to make a league too, so they keep to its limits.
pub type Pool { totals: Map<Name, Score> }
  claim @totals.size <= max_places

pub fn Pool.new() -> Pool { Pool { totals: Map() } }

pub fn Pool.add(edit self, place: Place) {
  so_far = @totals.get(place.name) else {
    if @totals.size == max_places { fail Refusal.full }
    @totals[place.name] = place.score
    return
  }

  if place.score.tries > max_tries - so_far.tries { fail Refusal.too_many_tries }
  @totals[place.name] =
    Score(so_far.successes + place.score.successes, so_far.tries + place.score.tries)
}

spec fn Pool.is_sum_for(self, name: Text, places: [Place]) -> Bool {
  total = @totals.get(name)
  tries_of(name, places) == (total?.tries else 0)
    and successes_of(name, places) == (total?.successes else 0)
}

pub fn pool_of(places: [Place]) -> Pool {
  claim if succeeds {
    every name: Text { result.is_sum_for(name, places) }
  }

  var pool = Pool()
  for i, place in places {
    invariant every name: Text { pool.is_sum_for(name, places[..i]) }

    pool.add(place)
  }

  pool
}

// The places are in the order in which they first appear.
pub fn pooled(headings: Headings, places: [Place]) -> League {
  claim if succeeds {
    every name: Text {
      tries_of(name, result.places) == tries_of(name, places)
        and successes_of(name, result.places) == successes_of(name, places)
    }
  }

  pool = pool_of(places)
  var league = League(headings)
  for name, score in pool.totals {
    invariant every other: Text {
      if _rest.has(other) {
        tries_of(other, league.places) == 0 and successes_of(other, league.places) == 0
      } else {
        pool.is_sum_for(other, league.places)
      }
    }

    league.add(Place { name, score })
  }

  league
}
