// The table that's open, and what the rules make of it.
import ../rules/chance { Level }
import ../rules/funnel { Funnel }
import ../rules/standings { standings_of }
import ../shelf { Source }

pub var source = Source.raffle
pub var level = Level.usual

pub live league = @source.original()
pub live scores = @league.scores()
pub live standings = standings_of(@league, @level)
pub live funnel = Funnel(@scores, @level)

pub fn set_level(chosen: Level) { @level = chosen }

pub fn open(chosen: Source) { @source = chosen }
