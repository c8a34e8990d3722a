// Paints the ranked list, apart from its dots.
import browser
import ./chart { Chart }
import ./geometry { Point, eased }
import ./ink { Ink, Pen, fitted, font, line, with_opacity, write }
import ../rules/standings { Standing }
import ../wording

const bar_width = 9.0
const drop_spacing = 9.0

// `melted` goes from 0, where the list is whole, to 1, where it has dripped away.
pub fn paint_ladder(pen: Pen, chart: Chart, melted: F64) {
  with_opacity(pen, 1.0 - eased(melted, 0.0, 0.4), () => {
    pen.translate(0, 160.0 * melted * melted)
    paint_headings(pen, chart)
    for i, rung in chart.ladder.rungs {
      if not rung.is_folded { paint_words(pen, chart, chart.survey.standings[i], rung.tip) }
    }

    paint_fold(pen, chart)
  })

  for rung in chart.ladder.rungs.filter(it => not it.is_folded) {
    start = Point(chart.ladder.bars.left, rung.tip.y)
    line(pen, start, rung.tip, Ink.bar.at(0.7 - 0.7 * eased(melted, 0.0, 0.15)), width: bar_width)
    if melted > 0.0 { paint_drops(pen, start, rung.tip.x, melted) }
  }
}

fn paint_drops(pen: Pen, start: Point, end: F64, melted: F64) {
  var x = start.x
  while x < end {
    // This looks random, but is the same in every frame, so the drops need no memory.
    stickiness = ((x * 12.9898 + start.y * 78.233).sin() * 43_758.5).floor_mod(1.0)
    fall = ((melted - 0.4 * stickiness) / 0.6).clamp(0.0, 1.0)
    (top, bottom) = (start.y + 170.0 * fall * fall, start.y + 220.0 * fall * fall)
    color = Ink.bar.at(0.7 * (1.0 - fall))
    line(pen, Point(x, top), Point(x, bottom), color, width: bar_width * (1.0 - 0.8 * fall))
    x += drop_spacing
  }
}

fn paint_fold(pen: Pen, chart: Chart) {
  folded = chart.ladder.rungs.filter(rung => rung.is_folded)
  rung = folded.first() else return
  write(pen, "… {folded.size} more …", Point(names_left(chart), rung.tip.y), :mist)
}

fn names_left(chart: Chart) -> F64 {
  if chart.canvas.is_narrow() { 42.0 } else { 62.0 }
}

fn paint_headings(pen: Pen, chart: Chart) {
  pen.font = font(12, weight: 600)
  left = if chart.canvas.is_narrow() { names_left(chart) } else { chart.ladder.bars.left - 4.0 }
  write(pen, fitted(pen, chart.rate_title(), chart.canvas.right - left), Point(left, 24.0), :mist)
}

fn paint_words(pen: Pen, chart: Chart, standing: Standing, tip: Point) {
  (left, size) = (names_left(chart), if chart.canvas.is_narrow() { 12 } else { 14 })
  pen.font = font(size)
  name = fitted(pen, standing.name, chart.ladder.bars.left - left - 10.0)
  write(pen, name, Point(left, tip.y), :chalk)

  pen.font = font(size - 1)
  rank = wording.rank_label(standing.rank, standing.is_tied)
  write(pen, rank, Point(left - 10.0, tip.y), :mist, align: :right)
  write(pen, wording.percent(standing.score.rate()), Point(tip.x + 14.0, tip.y), :chalk)
  if chart.canvas.is_narrow() { return }
  write(
    pen,
    wording.out_of(standing.score),
    Point(chart.canvas.right - 24.0, tip.y),
    :mist,
    align: :right,
  )
}
