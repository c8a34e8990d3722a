// Lays out the ranked list, which has a rung for each place.
import ./geometry { Area, Point, mix }
import ../rules/standings { Standing }

const thinnest_rung = 19.0
const thickest_rung = 44.0

// `tip` is the end of the place's bar, where its dot sits.
pub data Rung { tip: Point, is_folded: Bool }

// The rungs are in the league's order. If there isn't room for them all, the middle of the table is
// folded into one line, since the story is about its two ends.
pub data Ladder { bars: Area, rungs: List<Rung> }

pub fn Ladder.new(standings: [Standing], canvas: Area) -> Ladder {
  (left, right) = if canvas.is_narrow() { (146.0, 68.0) } else { (196.0, 200.0) }
  bars = Area { left, top: 44.0, right: canvas.right - right, bottom: canvas.bottom - 16.0 }
  lines = min(standings.size, (bars.height() / thinnest_rung).floor().to_int_clamped(3, 100))
  spacing = min(bars.height() / F64(lines), thickest_rung)
  best = standings.map(it => it.score.rate()).max() else 0.0

  var rungs = List.filled(standings.size, Rung { tip: Point {}, is_folded: false })
  for position, index in List.filled_by(standings.size, i => i).sorted_by(i => standings[i].rank) {
    line = line_for(position, standings.size, lines)
    length = if best > 0.0 { standings[index].score.rate() / best } else { 0.0 }
    rungs[index] = Rung {
      tip: Point(mix(bars.left, bars.right, length), bars.top + (F64(line) + 0.5) * spacing),
      is_folded: standings.size > lines and line == lines / 2,
    }
  }

  Ladder { bars, rungs }
}

fn line_for(position: Int, count: Int, lines: Int) -> Int {
  if position < lines / 2 { position } else { max(lines / 2, lines - (count - position)) }
}
