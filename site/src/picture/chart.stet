// A league, laid out for a canvas of one size.
import ./cabinet { Cabinet }
import ./geometry { Area }
import ./ladder { Ladder }
import ./plot { Plot }
import ../rules/funnel { Funnel }
import ../rules/league { Headings }
import ../rules/standings { Standing }

pub data Chart {
  canvas: Area,
  headings: Headings,
  standings: List<Standing>,
  funnel: Funnel,
  ladder: Ladder,
  plot: Plot,
  cabinet: Cabinet,
}

pub fn Chart.new(headings: Headings, standings: [Standing], funnel: Funnel, canvas: Area) -> Chart {
  scores = standings.map(it => it.score)
  Chart {
    canvas,
    headings,
    standings,
    funnel,
    ladder: Ladder(standings, canvas),
    plot: Plot(scores, funnel, canvas),
    cabinet: Cabinet(scores, canvas),
  }
}

pub fn Chart.rate_title(self) -> Text { "{@headings.successes} ÷ {@headings.tries}" }
