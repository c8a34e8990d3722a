// Paints one frame of the picture, from the back to the front.
import browser
import ./chart { Chart }
import ./geometry { Area, eased }
import ./ink { Pen, with_opacity }
import ./labels { Room, labels_for }
import ./marks { Mark }
import ./motion { Motion }
import ./paint_dots { paint_dot }
import ./paint_focus { Focus, paint_odds, paint_ring }
import ./paint_labels { paint_labels }
import ./paint_ladder { paint_ladder }
import ./paint_plot { overall_label_area, paint_axes, paint_funnel, paint_overall_rate }

pub fn paint(pen: Pen, chart: Chart, marks: [Mark], focus: Focus?, motion: Motion) {
  layers = motion.layers
  opening = eased(layers.funnel, 0.4, 1.0)
  with_opacity(pen, eased(layers.axes, 0.3, 1.0), () => paint_axes(pen, chart))
  with_opacity(pen, opening, () => {
    paint_funnel(pen, chart, opening)
    paint_overall_rate(pen, chart)
    if focus is some(place) { paint_odds(pen, chart.plot, place.odds) }
  })

  if layers.ladder > 0.0 { paint_ladder(pen, chart, 1.0 - layers.ladder) }
  for mark in marks {
    if motion.dots.get(mark.name) is some(dot) { paint_dot(pen, dot, mark) }
  }

  if focus is some(place) and motion.dots.get(place.name) is some(dot) { paint_ring(pen, dot) }
  if motion.scene != :ranking { paint_names(pen, chart, marks, focus, motion) }
}

fn paint_names(pen: Pen, chart: Chart, marks: [Mark], focus: Focus?, motion: Motion) {
  area = chart.plot.area
  var room = Room(Area { ..area, top: area.top - 22.0, bottom: area.bottom + 9.0 }, marks)
  room.reserve(overall_label_area(chart))
  has_room_for_all = area.width() / F64(marks.size) > 75.0
  labels = labels_for(marks, mark => has_room_for_all or focus?.name == mark.name)
  paint_labels(pen, labels, room, motion)
}
