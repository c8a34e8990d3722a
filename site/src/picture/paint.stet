// Paints one frame of the picture, from the back to the front.
import browser
import ./chart { Chart }
import ./geometry { Area, eased }
import ./ink { Pen, with_opacity }
import ./labels { Room, labels_for }
import ./marks { Mark }
import ./motion { Motion }
import ./paint_cabinet { paint_cabinet }
import ./paint_dots { paint_dot }
import ./paint_focus { Focus, paint_odds, paint_ring }
import ./paint_grid { paint_grid }
import ./paint_labels { paint_labels }
import ./paint_ladder { paint_ladder }
import ./paint_plot {
  overall_label_area, paint_axes, paint_funnel, paint_overall_rate, paint_past_years,
}
import ../rules/history { History }

// What the picture should show, once it has stopped moving.
pub data Subject { chart: Chart, marks: List<Mark>, focus: Focus?, history: History }

pub fn paint(pen: Pen, subject: Subject, motion: Motion) {
  // A halo goes only round a dot that's glowing. It's gold above the range, and rose below it.
  claim before paint_dots.paint_highlight(_, lit, color) {
    lit.glow > 0.0 and any mark in subject.marks {
      identical(motion.dots.get(mark.name), some(lit))
        and (color == :gold) == (mark.verdict == :above)
        and (color == :rose) == (mark.verdict == :below)
    }
  }

  if subject.marks.is_empty() { return }
  paint_backdrop(pen, subject, motion)

  // The highlighted dots go on top, where a crowd can't hide them.
  for mark in subject.marks.sorted_by(it => it.verdict != :within) {
    dot = motion.dots.get(mark.name) else continue
    paint_dot(pen, dot, mark)
    if subject.focus?.name == mark.name { paint_ring(pen, dot) }
  }

  if motion.scene.has_funnel() { paint_names(pen, subject, motion) }
}

fn paint_backdrop(pen: Pen, subject: Subject, motion: Motion) {
  chart = subject.chart
  layers = motion.layers
  with_opacity(pen, eased(layers.axes, 0.3, 1.0), () => paint_axes(pen, chart))
  opening = eased(layers.funnel, 0.4, 1.0)
  with_opacity(pen, opening, () => {
    paint_funnel(pen, chart, opening)
    paint_overall_rate(pen, chart)
    if subject.focus?.odds is some(odds) { paint_odds(pen, chart.plot, odds) }
    if motion.scene == :replay { paint_past_years(pen, chart, subject.history.recent) }
  })

  growth = eased(layers.cabinet, 0.3, 1.0)
  with_opacity(pen, growth, () => paint_cabinet(pen, chart, subject.history, growth))
  with_opacity(pen, eased(layers.grid, 0.3, 1.0), () => paint_grid(pen, chart))
  if layers.ladder > 0.0 { paint_ladder(pen, chart, 1.0 - layers.ladder) }
}

fn paint_names(pen: Pen, subject: Subject, motion: Motion) {
  area = subject.chart.plot.area
  var room = Room(Area { ..area, top: area.top - 22.0 }, subject.marks)
  room.reserve(overall_label_area(subject.chart))
  has_room_for_all = area.width() / F64(subject.marks.size) > 75.0
  labels = labels_for(subject.marks, mark => has_room_for_all or subject.focus?.name == mark.name)
  paint_labels(pen, labels, room, motion)
}
