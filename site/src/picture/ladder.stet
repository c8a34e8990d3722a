// Lays out the ranked list, which has a rung for each place.
import ./geometry { Area, Point, mix }
import ../rules/standings { Standing }
import ../wording

const thinnest_rung = 19.0
const thickest_rung = 44.0
const shortest_bars = 40.0
const digit_width = 7.5

// `tip` is the end of the place's bar, where its dot sits.
pub data Rung { tip: Point, is_folded: Bool }

// The rungs are in the league's order. If there isn't room for them all, the middle of the table is
// folded into one line, since the story is about its two ends.
pub data Ladder { bars: Area, rungs: List<Rung> }

pub fn Ladder.new(standings: [Standing], canvas: Area) -> Ladder {
  left = if canvas.is_narrow() { 146.0 } else { 196.0 }
  right = max(canvas.right - room_for_figures(standings, canvas), left + shortest_bars)
  bars = Area { left, top: 44.0, right, bottom: canvas.bottom - 16.0 }
  lines = min(standings.size, (bars.height() / thinnest_rung).floor().to_int_clamped(3, 100))
  spacing = min(bars.height() / F64(lines), thickest_rung)
  best = standings.map(it => it.score.rate()).max() else 0.0

  var rungs = List.filled(standings.size, Rung { tip: Point {}, is_folded: false })
  for position, index in List.filled_by(standings.size, i => i).sorted_by(i => standings[i].rank) {
    line = line_for(position, standings.size, lines)
    length = if best > 0.0 { standings[index].score.rate() / best } else { 0.0 }
    rungs[index] = Rung {
      tip: Point(mix(bars.left, bars.right, length), bars.top + (F64(line) + 0.5) * spacing),
      is_folded: standings.size > lines and line == lines / 2,
    }
  }

  Ladder { bars, rungs }
}

// Each bar is followed by its rate, and on a wide canvas by its score.
fn room_for_figures(standings: [Standing], canvas: Area) -> F64 {
  rate = standings.map(it => wording.percent(it.score.rate()).size).max() else 0
  if canvas.is_narrow() { return 30.0 + digit_width * F64(rate) }
  score = standings.map(it => wording.out_of(it.score).size).max() else 0
  max(200.0, 42.0 + digit_width * F64(rate + score))
}

fn line_for(position: Int, count: Int, lines: Int) -> Int {
  if position < lines / 2 { position } else { max(lines / 2, lines - (count - position)) }
}
