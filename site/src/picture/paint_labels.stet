// Paints the places' names beside their dots.
import browser
import ./geometry { Point }
import ./ink { Ink, Pen, fitted, font, ink_for, with_opacity, write }
import ./labels { Label, Room }
import ./motion { Motion }

// A name fades in as its dot covers the last of these pixels.
const approach = 40.0

pub fn paint_labels(pen: Pen, labels: [Label], take room: Room, motion: Motion) {
  for label in labels {
    dot = motion.dots.get(label.mark.name) else continue
    pen.font = if label.is_notable { font(13, weight: 600) } else { font(11) }
    text = fitted(pen, label.text, 220.0)
    center = room.find(label.mark, pen.measure_text(text).width) else continue
    color = if label.is_notable { ink_for(label.mark.verdict) } else { Ink.mist }
    opacity = 1.0 - dot.at.distance_to(label.mark.at) / approach
    with_opacity(pen, opacity, () => {
      if label.is_notable { outline(pen, text, center) }
      write(pen, text, center, color, align: :center)
    })
  }
}

// A dark outline keeps a name legible where it crosses the funnel's edge.
fn outline(pen: Pen, text: Str, center: Point) {
  pen.text_align = :center
  pen.text_baseline = :middle
  pen.stroke_style = Ink.night.at(0.75)
  pen.line_width = 4
  pen.line_join = :round
  pen.stroke_text(text, center.x, center.y)
}
