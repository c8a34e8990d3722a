// The imaginary years of the table that's open.
import random
import ./tables
import ../rules/history { History }

var rng = random.new(Random.below(1 << 52))
var played = History([])

// Years that were played for other numbers say nothing about these, however they came to change.
pub live history = if @played.real == tables.scores { @played } else { History(tables.scores) }

pub fn play(years: Int) {
  var next = @history
  for _ in 0..years { next.play_year(edit @rng) }
  @played = next
}

pub fn start_afresh() { @played = History([]) }
