// A league is some places, and a score for each, in one year or in all of them together.
import json { Json }
import ./heading { Headings }
import ./refusal { Refusal }
import ./score { Score }

// With more than this, the dots would hide each other, and the replays would lag.
pub const max_places = 1000

pub type Name = Text where not it.is_empty()

pub data Place { name: Name, score: Score }

pub type League { pub readonly headings: Headings, pub readonly places: List<Place> }
  claim @places.size <= max_places
  // The rest of the page knows a place by its name.
  // allow(slow-guard): The claim above keeps the list short.
  claim every later in 0..@places.size {
    every earlier in 0..later { @places[earlier].name != @places[later].name }
  }

pub Place is Json
pub League is Json

pub fn League.new(take headings: Headings) -> League { League { headings, places: [] } }

pub fn League.scores(self) -> List<Score> {
  claim result.size == @places.size and every i, place in @places { result[i] == place.score }

  @places.map(place => place.score)
}

pub fn League.add(edit self, place: Place) {
  claim fails
    == (old @places.any(other => other.name == place.name) or old @places.size == max_places)
  claim if fails { identical(self, old self) } else { @places == old @places + [place] }

  if @places.any(other => other.name == place.name) { fail Refusal.name_taken }
  if @places.size == max_places { fail Refusal.full }
  @places.push(place)
}

// `seen` is the place as its editor saw it. If it has changed since then, it's left alone.
pub fn League.change(edit self, seen: Place, place: Place) {
  spec is_taken = any other in old @places { other != seen and other.name == place.name }
  claim succeeds == (old @places.has(seen) and not is_taken)
  claim if fails {
    identical(self, old self)
  } else {
    @places == (old @places).map(other => if other == seen { place } else { other })
  }

  index = @places.find(seen) else fail Refusal.out_of_date
  is_renamed = place.name != seen.name
  if is_renamed and @places.any(other => other.name == place.name) { fail Refusal.name_taken }
  @places[index] = place
}

pub fn League.remove(edit self, seen: Place) {
  claim succeeds == old @places.has(seen)
  claim if fails {
    identical(self, old self)
  } else {
    any i, gone in old @places {
      gone == seen and @places == (old @places)[..i] + (old @places)[i + 1..]
    }
  }

  _ = @places.remove(@places.find(seen) else fail Refusal.out_of_date)
}
