// Paints the trophy cabinet, with each place's lasts to the left and its firsts to the right.
import browser
import ./cabinet { Cabinet }
import ./chart { Chart }
import ./geometry { Point }
import ./ink { Ink, Pen, fitted, font, line, write }
import ../rules/history { History }
import ../rules/standings { Standing }
import ../rules/sweep { sweep_of }

const line_height = 16.0

// The bars grow to their full length as `growth` goes from 0 to 1.
pub fn paint_cabinet(pen: Pen, chart: Chart, history: History, growth: F64) {
  cabinet = chart.cabinet
  paint_headings(pen, chart)
  if sweep_of(history) is some(sweep) {
    pen.fill_style = Ink.mist.at(0.08)
    pen.fill_rect(0, cabinet.bars.top, chart.canvas.right, F64(sweep.places) * cabinet.spacing)
  }

  label_every = (line_height / cabinet.spacing).ceil().to_int_clamped(1, 1000)
  for i, standing in chart.survey.standings {
    if cabinet.shelves[i] % label_every == 0 {
      paint_name(pen, chart, standing, cabinet.point(i).y)
    }
  }

  reach = growth * cabinet.bars.width() / 2.0
  paint_side(pen, cabinet, history.trophies.map(won => won.lasts), -reach, :plum)
  paint_side(pen, cabinet, history.trophies.map(won => won.firsts), reach, :bar)
}

// Each side has its own scale. When successes are rare, so many places tie for last with nothing
// that the firsts would otherwise be too short to see.
fn paint_side(pen: Pen, cabinet: Cabinet, counts: [Int], reach: F64, color: Ink) {
  most = counts.max() else return
  for i, count in counts {
    if count == 0 { continue }
    start = cabinet.point(i)
    end = Point(start.x + reach * F64(count) / F64(most), start.y)
    line(pen, start, end, color.at(0.9), width: (cabinet.spacing * 0.55).clamp(1.0, 16.0))
    if cabinet.spacing >= line_height { paint_count(pen, count, end, reach.sign()) }
  }
}

fn paint_headings(pen: Pen, chart: Chart) {
  pen.font = font(12, weight: 600)
  write(pen, "Smallest first", Point(14.0, 24.0), :mist)
  write(pen, "← Came last", Point(chart.cabinet.middle() - 10.0, 24.0), :plum, align: :right)
  write(pen, "Came first →", Point(chart.cabinet.middle() + 10.0, 24.0), :bar)
  if not chart.canvas.is_narrow() { write(pen, "Size", Point(206.0, 24.0), :mist, align: :right) }
}

fn paint_name(pen: Pen, chart: Chart, standing: Standing, y: F64) {
  var room = 100.0
  pen.font = font(12)
  if not chart.canvas.is_narrow() {
    size = standing.score.tries.with_commas()
    write(pen, size, Point(206.0, y), :mist, align: :right)
    room = 182.0 - pen.measure_text(size).width
    pen.font = font(14)
  }

  write(pen, fitted(pen, standing.name, room), Point(14.0, y), :chalk)
}

fn paint_count(pen: Pen, count: Int, end: Point, way: F64) {
  pen.font = font(12)
  align: CanvasTextAlign = if way < 0.0 { :right } else { :left }
  write(pen, count.with_commas(), Point(end.x + way * 13.0, end.y), :mist, align: align)
}
