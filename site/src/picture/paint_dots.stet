// Paints the places themselves.
import browser
import math { tau }
import ./geometry { Point }
import ./ink { Ink, Pen, disc, ink_for, line }
import ./marks { Mark }
import ./motion { Dot }

// A moving dot has a tail, back to where it was this long ago.
const tail_seconds = 0.035

pub fn paint_dot(pen: Pen, dot: Dot, mark: Mark) {
  tail = Point(dot.at.x - dot.velocity.x * tail_seconds, dot.at.y - dot.velocity.y * tail_seconds)
  if tail != dot.at {
    line(pen, tail, dot.at, Ink.chalk.at(0.22), width: dot.radius * 1.3)
  }

  disc(pen, dot.at, dot.radius + 1.5, Ink.night.at(0.7))
  disc(pen, dot.at, dot.radius, Ink.chalk.at(1.0))
  if dot.glow > 0.0 { paint_highlight(pen, dot, ink_for(mark.verdict)) }
  if mark.is_off_scale { paint_arrowhead(pen, dot, mark) }
}

// This says that the dot belongs further out than the plot goes.
fn paint_arrowhead(pen: Pen, dot: Dot, mark: Mark) {
  way = if mark.verdict == :above { -1.0 } else { 1.0 }
  tip = Point(dot.at.x, dot.at.y + way * (dot.radius + 9.0))
  for side in [-5.0, 5.0] {
    line(
      pen,
      tip,
      Point(tip.x + side, tip.y - way * 5.0),
      ink_for(mark.verdict).at(dot.glow),
      width: 2.0,
    )
  }
}

fn paint_highlight(pen: Pen, dot: Dot, color: Ink) {
  reach = dot.radius * (1.0 + 3.0 * dot.glow)
  halo = pen.create_radial_gradient(dot.at.x, dot.at.y, 0, dot.at.x, dot.at.y, reach)
  halo.add_color_stop(0, color.at(0.7))
  halo.add_color_stop(0.45, color.at(0.22))
  halo.add_color_stop(1, color.at(0.0))
  pen.fill_style = halo
  pen.begin_path()
  pen.arc(dot.at.x, dot.at.y, reach, 0, tau)
  pen.fill()
  disc(pen, dot.at, dot.radius + 0.5, color.at(dot.glow))
}
