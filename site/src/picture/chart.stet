// A league, laid out for a canvas of one size.
import ./geometry { Area }
import ./ladder { Ladder }
import ./plot { Plot }
import ../rules/funnel { Funnel }
import ../rules/league { Headings }
import ../rules/standings { Standing }

pub data Chart {
  canvas: Area,
  headings: Headings,
  standings: List<Standing>,
  funnel: Funnel,
  ladder: Ladder,
  plot: Plot,
}

pub fn Chart.new(headings: Headings, standings: [Standing], funnel: Funnel, canvas: Area) -> Chart {
  plot = Plot(standings.map(it => it.score), funnel, canvas)
  Chart { canvas, headings, standings, funnel, ladder: Ladder(standings, canvas), plot }
}

pub fn Chart.rate_title(self) -> Text { "{@headings.successes} ÷ {@headings.tries}" }
