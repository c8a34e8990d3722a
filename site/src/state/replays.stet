// The imaginary years and runs of the table that's open.
import random
import ./tables
import ../rules/history { History }
import ../rules/runs { Runs }

var rng = random.new(Random.below(1 << 52))
var played = History([])
var played_runs: Runs? = none

// Years that were played for other numbers say nothing about these, however they came to change.
pub live history = if @played.real == tables.scores { @played } else { History(tables.scores) }

pub fn play(years: Int) {
  var next = @history
  for _ in 0..years { next.play_year(edit @rng) }
  @played = next
}

pub fn start_afresh() { @played = History([]) }

// Runs are of all the real years, so they last whichever one is chosen.
pub live runs = if @played_runs is some(kept) and kept.record == tables.record {
  kept
} else {
  Runs(tables.record)
}

pub fn play_runs(count: Int) {
  var next = @runs
  for _ in 0..count { next.play(edit @rng) }
  @played_runs = next
}
