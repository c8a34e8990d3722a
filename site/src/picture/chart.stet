// A league and its track record, laid out for a canvas of one size.
import ./cabinet { Cabinet }
import ./geometry { Area }
import ./grid { Grid }
import ./ladder { Ladder }
import ./plot { Plot }
import ../rules/heading { Headings }
import ../rules/judged_record { JudgedRecord }
import ../rules/survey { Survey }
import ../rules/track_record { TrackRecord }
import ../scene { Scene }

pub data Chart {
  canvas: Area,
  headings: Headings,
  survey: Survey,
  record: JudgedRecord,
  ladder: Ladder,
  plot: Plot,
  cabinet: Cabinet,
  grid: Grid,
}

// The plot has the axes of `plotted`, which is Funnel or Replay. Outside Track record, `record` may
// be empty, and then no grid is drawn.
pub fn Chart.new(
  headings: Headings,
  survey: Survey,
  record: JudgedRecord,
  plotted: Scene,
  canvas: Area,
) -> Chart {
  scores = survey.standings.map(it => it.score)
  Chart {
    canvas,
    headings,
    survey,
    record,
    ladder: Ladder(survey.standings, canvas),
    plot: Plot(survey, plotted, canvas),
    cabinet: Cabinet(scores, canvas),
    grid: Grid(record.careers.size, record.years, canvas),
  }
}

// The places that a chart of this record would show, and so needs to have judged.
pub fn places_on_grid(record: TrackRecord, canvas: Area) -> Size {
  Grid(record.careers.size, record.seasons.map(season => season.year), canvas).shown
}

pub fn Chart.rate_title(self) -> Text { "{@headings.successes} ÷ {@headings.tries}" }
