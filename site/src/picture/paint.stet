// Paints one frame of the picture, from the back to the front.
import browser
import ./chart { Chart }
import ./geometry { eased }
import ./ink { Pen, with_opacity }
import ./marks { Mark }
import ./motion { Motion }
import ./paint_dots { paint_dot }
import ./paint_ladder { paint_ladder }
import ./paint_plot { paint_axes, paint_funnel, paint_overall_rate }

pub fn paint(pen: Pen, chart: Chart, marks: [Mark], motion: Motion) {
  layers = motion.layers
  opening = eased(layers.funnel, 0.4, 1.0)
  with_opacity(pen, eased(layers.axes, 0.3, 1.0), () => paint_axes(pen, chart))
  with_opacity(pen, opening, () => {
    paint_funnel(pen, chart, opening)
    paint_overall_rate(pen, chart)
  })

  if layers.ladder > 0.0 { paint_ladder(pen, chart, 1.0 - layers.ladder) }
  for mark in marks {
    if motion.dots.get(mark.name) is some(dot) { paint_dot(pen, dot, mark) }
  }
}
