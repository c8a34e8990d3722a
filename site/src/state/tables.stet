// The table that's open, and what the rules make of it.
import ../examples
import ../rules/standings { standings_of }

pub live league = examples.raffle()
pub live standings = standings_of(@league, :usual)
