// Paints the pointer's answer: a ring round one place, and the results that luck could give it.
import browser
import math { tau }
import ./geometry { Point, mix }
import ./ink { Ink, Pen, line }
import ./motion { Dot }
import ./plot { Plot }
import ../rules/odds { Odds }
import ../rules/score { Score }

const longest_bar = 72.0
const bar_spacing = 3.0

// A place has no odds if it missed the year that's chosen.
pub data Focus { name: Text, odds: Odds? }

pub fn paint_ring(pen: Pen, dot: Dot) {
  pen.stroke_style = Ink.chalk.at(0.9)
  pen.line_width = 1.5
  pen.begin_path()
  pen.arc(dot.at.x, dot.at.y, dot.radius + 4.5, 0, tau)
  pen.stroke()
}

// Each whole number of successes gets a bar, which is as long as that number is likely.
pub fn paint_odds(pen: Pen, plot: Plot, odds: Odds) {
  pixels_apart = plot.area.height() / (plot.rates.high - plot.rates.low) / F64(odds.tries)
  stride = (bar_spacing / pixels_apart).ceil().to_int_clamped(1, odds.tries)
  counts = List.filled_by((odds.most() - odds.fewest) / stride + 1, i => odds.fewest + i * stride)
  peak = F64(counts.map(count => odds.exactly(count)).max() else 1)
  is_on_left = plot.x(odds.tries) < mix(plot.area.left, plot.area.right, 0.6)

  for count in counts {
    score = Score(count, odds.tries)
    length = longest_bar * F64(odds.exactly(count)) / peak
    if length < 0.5 or not plot.rates.has(score.rate()) { continue }
    start = plot.point(score)
    end = Point(if is_on_left { start.x + length } else { start.x - length }, start.y)
    line(pen, start, end, Ink.luck.at(0.75), width: (pixels_apart * 0.5).clamp(1.8, 7.0))
  }
}
