// Lays out the track record, which has a line for each place and a column for each year.
import ./geometry { Area, Point }
import ./lines { line_spacing, lines_bottom, lines_that_fit, lines_top }

const widest_column = 120.0
const letter_width = 7.5

// The first `shown` places have a line each. Any others are folded into one more, since the story
// is about the top. If the years are too long for their columns, they're turned to read upward.
pub data Grid {
  canvas: Area,
  corner: Point,
  column: F64,
  spacing: F64,
  shown: Size,
  is_turned: Bool,
}

pub fn Grid.new(places: Size, years: [Text], canvas: Area) -> Grid {
  left = if canvas.is_narrow() { 136.0 } else { 220.0 }
  column = ((canvas.right - 12.0 - left) / F64(max(years.size, 1))).clamp(1.0, widest_column)
  longest = years.map(year => year.char_count()).max() else 0
  is_turned = column < min(4.0 + letter_width * F64(longest), 80.0)
  top = if is_turned { 80.0 } else { lines_top }
  height = lines_bottom(canvas) - top
  lines = lines_that_fit(places, height)
  Grid {
    canvas,
    corner: Point(left, top),
    column,
    spacing: line_spacing(lines, height),
    shown: if places > lines { lines - 1 } else { places },
    is_turned,
  }
}

pub fn Grid.x(self, year: Int) -> F64 { @corner.x + (F64(year) + 0.5) * @column }

pub fn Grid.y(self, place: Int) -> F64 { @corner.y + (F64(min(place, @shown)) + 0.5) * @spacing }

// Each place's dot sits before its name.
pub fn Grid.bullet(self, place: Int) -> Point {
  Point(if @canvas.is_narrow() { 12.0 } else { 22.0 }, @y(place))
}
