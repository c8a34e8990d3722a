// A league, laid out for a canvas of one size.
import ./geometry { Area }
import ./ladder { Ladder }
import ../rules/league { Headings }
import ../rules/standings { Standing }

pub data Chart { canvas: Area, headings: Headings, standings: List<Standing>, ladder: Ladder }

pub fn Chart.new(headings: Headings, standings: [Standing], canvas: Area) -> Chart {
  Chart { canvas, headings, standings, ladder: Ladder(standings, canvas) }
}

pub fn Chart.rate_title(self) -> Text { "{@headings.successes} ÷ {@headings.tries}" }
