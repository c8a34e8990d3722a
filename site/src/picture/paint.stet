// Paints one frame of the picture.
import browser
import ./chart { Chart }
import ./ink { Ink, Pen, disc }
import ./paint_ladder { paint_ladder }

pub fn paint(pen: Pen, chart: Chart) {
  paint_ladder(pen, chart)
  for rung in chart.ladder.rungs { disc(pen, rung.tip, 6.0, Ink.chalk.at(1.0)) }
}
