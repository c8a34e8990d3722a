// The place that the reader is looking at. Pointing at one shows it for the moment, and choosing
// one keeps it.
import ./tables
import ./tour

var pointed_at: Text? = none
pub var chosen: Text? = none

// The places in the picture, from the top down. Track record has those of every year.
live names = if tour.scene == :record {
  tables.record.careers.map(it => it.name)
} else {
  tables.standings.sorted_by(it => it.rank).map(it => it.name)
}

pub live name = if_shown(@pointed_at) else if_shown(@chosen)
pub live is_on_a_place = if_shown(@pointed_at) is not none

// This is the place's position in the league, if it's in the year that's chosen.
pub live index = tables.standings.find_where(it => @name == it.name)

fn if_shown(wanted: Text?) -> Text? { @names.first_where(it => wanted == it) }

pub fn point_at(place: Text?) { @pointed_at = place }

pub fn choose(place: Text?) {
  @chosen = place
  @pointed_at = none
}

// Moves the choice up or down the ranking.
pub fn step(lines: Int) {
  if @names.is_empty() { return }
  next = @names.find_where(it => @chosen == it).map(at => (at + lines).floor_mod(@names.size))
  choose(@names[next else 0])
}
