// A league, laid out for a canvas of one size.
import ./cabinet { Cabinet }
import ./geometry { Area }
import ./ladder { Ladder }
import ./plot { Plot }
import ../rules/heading { Headings }
import ../rules/survey { Survey }
import ../scene { Scene }

pub data Chart {
  canvas: Area,
  headings: Headings,
  survey: Survey,
  ladder: Ladder,
  plot: Plot,
  cabinet: Cabinet,
}

// The plot has the axes of `plotted`, which is Funnel or Replay.
pub fn Chart.new(headings: Headings, survey: Survey, plotted: Scene, canvas: Area) -> Chart {
  scores = survey.standings.map(it => it.score)
  Chart {
    canvas,
    headings,
    survey,
    ladder: Ladder(survey.standings, canvas),
    plot: Plot(survey, plotted, canvas),
    cabinet: Cabinet(scores, canvas),
  }
}

pub fn Chart.rate_title(self) -> Text { "{@headings.successes} ÷ {@headings.tries}" }
