// Lays out the trophy cabinet. It has a shelf for each place, with the smallest at the top.
import ./geometry { Area, Point, mix }
import ./lines { line_spacing, lines_bottom, lines_top }
import ../rules/score { Score }

// `shelves` has each place's shelf, counting from the top, in the league's order.
pub data Cabinet { bars: Area, spacing: F64, shelves: List<Int> }

pub fn Cabinet.new(scores: [Score], canvas: Area) -> Cabinet {
  (left, right) = if canvas.is_narrow() { (152.0, 46.0) } else { (270.0, 70.0) }
  bars = Area { left, top: lines_top, right: canvas.right - right, bottom: lines_bottom(canvas) }
  var shelves = List.filled(scores.size, 0)
  for shelf, index in List.filled_by(scores.size, i => i).sorted_by(i => scores[i].tries) {
    shelves[index] = shelf
  }

  Cabinet { bars, spacing: line_spacing(scores.size, bars.height()), shelves }
}

pub fn Cabinet.middle(self) -> F64 { mix(@bars.left, @bars.right, 0.5) }

pub fn Cabinet.point(self, index: Size) -> Point {
  Point(@middle(), @bars.top + (F64(@shelves[index]) + 0.5) * @spacing)
}
