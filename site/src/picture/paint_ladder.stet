// Paints the ranked list, apart from its dots.
import browser
import ./chart { Chart }
import ./geometry { Point }
import ./ink { Ink, Pen, fitted, font, line, write }
import ../rules/standings { Standing }
import ../wording

pub fn paint_ladder(pen: Pen, chart: Chart) {
  paint_headings(pen, chart)
  for i, rung in chart.ladder.rungs {
    if rung.is_folded { continue }
    line(pen, Point(chart.ladder.bars.left, rung.tip.y), rung.tip, Ink.bar.at(0.6), width: 9.0)
    paint_words(pen, chart, chart.standings[i], rung.tip)
  }

  folded = chart.ladder.rungs.filter(rung => rung.is_folded)
  if folded.first() is some(rung) {
    write(pen, "… {folded.size} more …", Point(names_left(chart), rung.tip.y), :mist)
  }
}

fn names_left(chart: Chart) -> F64 {
  if chart.canvas.is_narrow() { 42.0 } else { 62.0 }
}

fn paint_headings(pen: Pen, chart: Chart) {
  pen.font = font(12, weight: 600)
  left = if chart.canvas.is_narrow() { names_left(chart) } else { chart.ladder.bars.left - 4.0 }
  write(pen, fitted(pen, chart.rate_title(), chart.canvas.right - left), Point(left, 24.0), :mist)
}

fn paint_words(pen: Pen, chart: Chart, standing: Standing, tip: Point) {
  (left, size) = (names_left(chart), if chart.canvas.is_narrow() { 12 } else { 14 })
  pen.font = font(size)
  name = fitted(pen, standing.name, chart.ladder.bars.left - left - 10.0)
  write(pen, name, Point(left, tip.y), :chalk)

  pen.font = font(size - 1)
  rank = wording.rank_label(standing.rank, standing.is_tied(chart.standings))
  write(pen, rank, Point(left - 10.0, tip.y), :mist, align: :right)
  write(pen, wording.percent(standing.score.rate()), Point(tip.x + 14.0, tip.y), :chalk)
  if chart.canvas.is_narrow() { return }
  write(
    pen,
    wording.out_of(standing.score),
    Point(chart.canvas.right - 24.0, tip.y),
    :mist,
    align: :right,
  )
}
