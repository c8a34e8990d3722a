// A league, laid out for a canvas of one size.
import ./cabinet { Cabinet }
import ./geometry { Area }
import ./ladder { Ladder }
import ./plot { Plot }
import ../rules/league { Headings }
import ../rules/survey { Survey }

pub data Chart {
  canvas: Area,
  headings: Headings,
  survey: Survey,
  ladder: Ladder,
  plot: Plot,
  cabinet: Cabinet,
}

pub fn Chart.new(headings: Headings, survey: Survey, canvas: Area) -> Chart {
  scores = survey.standings.map(it => it.score)
  Chart {
    canvas,
    headings,
    survey,
    ladder: Ladder(survey.standings, canvas),
    plot: Plot(scores, survey.funnel, canvas),
    cabinet: Cabinet(scores, canvas),
  }
}

pub fn Chart.rate_title(self) -> Text { "{@headings.successes} ÷ {@headings.tries}" }
