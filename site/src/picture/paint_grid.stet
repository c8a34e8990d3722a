// Paints the track record, apart from its dots.
import browser
import math { tau }
import ./chart { Chart }
import ./geometry { Area, Point }
import ./grid { Grid }
import ./ink { Ink, Pen, fitted, font, ink_for, line, write }
import ../rules/season { Outing }
import ../rules/track_record { Career }

pub fn paint_grid(pen: Pen, chart: Chart) {
  (grid, record) = (chart.grid, chart.record)
  if record.careers.is_empty() { return }
  paint_years(pen, grid, record.years)
  for place, outings in record.outings {
    paint_career(pen, grid, record.careers[place], grid.bullet(place))
    for year, outing in outings {
      center = Point(grid.x(year), grid.y(place))
      if outing is some(present) {
        paint_outing(pen, grid, present, center)
      } else {
        paint_absence(pen, grid, center)
      }
    }
  }

  folded = record.careers.size - grid.shown
  if folded > 0 {
    at = grid.bullet(grid.shown)
    write(pen, "… {folded} more …", Point(at.x + 12.0, at.y), :mist)
  }
}

fn paint_years(pen: Pen, grid: Grid, years: [Text]) {
  pen.font = font(12, weight: 600)
  write(pen, "Firsts", Point(grid.corner.x - 8.0, grid.corner.y - 20.0), :bar, align: :right)
  pen.font = font(if grid.column < 14.0 { 9 } else { 12 })
  for i, year in years {
    if grid.is_turned {
      pen.save()
      pen.translate(grid.x(i), grid.corner.y - 6.0)
      pen.rotate(-tau / 4.0)
      write(pen, fitted(pen, year, grid.corner.y - 12.0), Point {}, :mist)
      pen.restore()
    } else {
      at = Point(grid.x(i), grid.corner.y - 20.0)
      write(pen, fitted(pen, year, grid.column), at, :mist, align: :center)
    }
  }
}

fn paint_career(pen: Pen, grid: Grid, career: Career, bullet: Point) {
  pen.font = font(if grid.canvas.is_narrow() { 12 } else { 14 })
  left = bullet.x + 12.0
  write(pen, fitted(pen, career.name, grid.corner.x - 26.0 - left), Point(left, bullet.y), :chalk)
  write(pen, "{career.firsts}", Point(grid.corner.x - 8.0, bullet.y), :mist, align: :right)
}

fn paint_absence(pen: Pen, grid: Grid, center: Point) {
  reach = min(4.0, grid.column / 5.0)
  (from, to) = (Point(center.x - reach, center.y), Point(center.x + reach, center.y))
  line(pen, from, to, Ink.mist.at(1.0), width: 2.0)
}

fn paint_outing(pen: Pen, grid: Grid, outing: Outing, center: Point) {
  tile =
    Area.around(center, grid.column / 2.0 - min(1.5, grid.column / 16.0), grid.spacing / 2.0 - 1.5)
  is_outside = outing.verdict != :within
  fill(pen, tile, if is_outside { ink_for(outing.verdict).at(0.3) } else { Ink.mist.at(0.12) })

  // The bright edge is on the side that the place is out on, so color isn't the only sign.
  if is_outside {
    top = if outing.verdict == :above { tile.top } else { tile.bottom - 3.0 }
    fill(pen, Area { ..tile, top, bottom: top + 3.0 }, ink_for(outing.verdict).at(1.0))
  }

  // A place that's both first and last gets the two halves of a diamond.
  (is_first, is_last) = (outing.finish.is_first, outing.finish.is_last)
  size = min(tile.width() * 0.9, tile.height() * 0.62)
  (height, shift) = if is_first and is_last { (size * 0.6, 0.0) } else { (size, size / 2.0) }
  if is_first {
    paint_triangle(pen, Point(center.x, center.y + shift), size, -height, :bar)
  }

  if is_last {
    paint_triangle(pen, Point(center.x, center.y - shift), size, height, :plum)
  }
}

fn fill(pen: Pen, area: Area, color: Str) {
  pen.fill_style = color
  pen.fill_rect(area.left, area.top, area.width(), area.height())
}

// `base` is the middle of its level side.
fn paint_triangle(pen: Pen, base: Point, width: F64, down: F64, color: Ink) {
  pen.fill_style = color.at(1.0)
  pen.begin_path()
  pen.move_to(base.x - width * 0.55, base.y)
  pen.line_to(base.x + width * 0.55, base.y)
  pen.line_to(base.x, base.y + down)
  pen.fill()
}
