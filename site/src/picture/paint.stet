// Paints one frame of the picture.
import browser
import ./chart { Chart }
import ./ink { Ink, Pen, disc, ink_for }
import ./marks { Mark }
import ./paint_ladder { paint_ladder }
import ./paint_plot { paint_axes, paint_funnel, paint_overall_rate }
import ../scene { Scene }

pub fn paint(pen: Pen, chart: Chart, scene: Scene, marks: [Mark]) {
  if scene == :ranking {
    paint_ladder(pen, chart)
  } else {
    paint_axes(pen, chart)
    paint_funnel(pen, chart)
    paint_overall_rate(pen, chart)
  }

  for mark in marks {
    disc(pen, mark.at, mark.radius, ink_for(mark.verdict).at(1.0))
  }
}
