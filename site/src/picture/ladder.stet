// Lays out the ranked list, which has a rung for each place.
import ./geometry { Area, Point, mix }
import ./lines { line_spacing, lines_bottom, lines_that_fit, lines_top }
import ../rules/standings { Standing }
import ../wording

const shortest_bars = 40.0
const digit_width = 7.5

// `tip` is the end of the place's bar, where its dot sits.
pub data Rung { tip: Point, is_folded: Bool }

// The rungs are in the league's order. If there isn't room for them all, the middle of the table is
// folded into one line, since the story is about its two ends.
pub data Ladder { bars: Area, rungs: List<Rung> }

pub fn Ladder.new(standings: [Standing], canvas: Area) -> Ladder {
  left = if canvas.is_narrow() { 146.0 } else { 196.0 }
  right = max(canvas.right - room_for_figures(standings, canvas), left + shortest_bars)
  bars = Area { left, top: lines_top, right, bottom: lines_bottom(canvas) }
  lines = lines_that_fit(standings.size, bars.height())
  spacing = line_spacing(lines, bars.height())
  best = standings.map(it => it.score.rate()).max() else 0.0

  var rungs = List.filled(standings.size, Rung { tip: Point {}, is_folded: false })
  for position, index in List.filled_by(standings.size, i => i).sorted_by(i => standings[i].rank) {
    line = line_for(position, standings.size, lines)
    length = if best > 0.0 { standings[index].score.rate() / best } else { 0.0 }
    rungs[index] = Rung {
      tip: Point(mix(bars.left, bars.right, length), bars.top + (F64(line) + 0.5) * spacing),
      is_folded: standings.size > lines and line == lines / 2,
    }
  }

  Ladder { bars, rungs }
}

// Each bar is followed by its rate, and on a wide canvas by its score.
fn room_for_figures(standings: [Standing], canvas: Area) -> F64 {
  rate = standings.map(it => wording.percent(it.score.rate()).size).max() else 0
  if canvas.is_narrow() { return 30.0 + digit_width * F64(rate) }
  score = standings.map(it => wording.out_of(it.score).size).max() else 0
  max(200.0, 42.0 + digit_width * F64(rate + score))
}

fn line_for(position: Int, count: Int, lines: Int) -> Int {
  if position < lines / 2 { position } else { max(lines / 2, lines - (count - position)) }
}
