// A league's standings and its funnel. They're only made together, so a place can't be judged at
// one rate or level, and drawn against the glow for another.
import ./chance { Level }
import ./funnel { Funnel }
import ./league { League }
import ./standings { Standing, standings_of }

pub type Survey { pub readonly standings: List<Standing>, pub readonly funnel: Funnel }
  // The glow is cut at every place's own size, where it holds just the results in that place's
  // range.
  claim every standing in @standings {
    any section in @funnel.sections { section.tries == standing.score.tries }
  }
  claim every standing in @standings {
    every section in @funnel.sections {
      if section.tries == standing.score.tries { section.outlines(standing.range) }
    }
  }
  // The picture knows a place by its name.
  claim every later in 0..@standings.size {
    every earlier in 0..later { @standings[earlier].name != @standings[later].name }
  }

pub fn Survey.new(league: League, level: Level) -> Survey {
  claim result.standings == standings_of(league, level)
  claim identical(result.funnel, Funnel(league.scores(), level))

  Survey { standings: standings_of(league, level), funnel: Funnel(league.scores(), level) }
}
