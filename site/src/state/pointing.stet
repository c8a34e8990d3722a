// The place that the reader is looking at. Pointing at one shows it for the moment, and choosing
// one keeps it.
import ./tables

var pointed_at: Text? = none
pub var chosen: Text? = none

// This is the place's position in the league.
pub live index = position_of(@pointed_at) else position_of(@chosen)
pub live is_on_a_place = position_of(@pointed_at) is not none

fn position_of(name: Text?) -> Size? { tables.standings.find_where(it => name == it.name) }

pub fn point_at(name: Text?) { @pointed_at = name }

pub fn choose(name: Text?) {
  @chosen = name
  @pointed_at = none
}

// Moves the choice up or down the ranking.
pub fn step(lines: Int) {
  names = tables.standings.sorted_by(it => it.rank).map(it => it.name)
  if names.is_empty() { return }
  next = names.find_where(name => @chosen == name).map(at => (at + lines).floor_mod(names.size))
  choose(names[next else 0])
}
