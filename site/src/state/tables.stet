// The table that's open, and what the rules make of it.
import ../examples
import ../rules/chance { Level }
import ../rules/funnel { Funnel }
import ../rules/standings { standings_of }

pub var level = Level.usual

pub live league = examples.raffle()
pub live scores = @league.scores()
pub live standings = standings_of(@league, @level)
pub live funnel = Funnel(@scores, @level)

pub fn set_level(chosen: Level) { @level = chosen }
