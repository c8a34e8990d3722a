// The ladder, the cabinet and the grid each give a place a line, and share these measures.
import ./geometry { Area }

// This leaves room for one line of headings.
pub const lines_top = 44.0

const bottom_margin = 16.0
const thinnest_line = 19.0
const thickest_line = 44.0

// Three lines are enough for a fold, with a place on each side of it.
const fewest_lines = 3
const most_lines = 100

pub fn lines_bottom(canvas: Area) -> F64 { canvas.bottom - bottom_margin }

// If this is fewer than the places, some of them have to be folded.
pub fn lines_that_fit(places: Size, height: F64) -> Int {
  min(places, (height / thinnest_line).floor().to_int_clamped(fewest_lines, most_lines))
}

pub fn line_spacing(lines: Int, height: F64) -> F64 { min(height / F64(lines), thickest_line) }
