// Paints the places' names beside their dots.
import browser
import ./geometry { Point }
import ./ink { Ink, Pen, fitted, font, ink_for, with_opacity, write }
import ./labels { Label, Room }
import ./motion { Motion }

// A name fades in as its dot covers the last of these pixels.
const approach = 40.0

pub fn paint_labels(pen: Pen, labels: [Label], take room: Room, motion: Motion) {
  // A name is gold or rose only if its place is outside the range, on that side.
  claim before write(_, words, _, color, _) {
    last fitted(_, whole, _) returned shown and shown == words and any label in labels {
      label.text == whole
        and (color == :gold) == (label.mark.verdict == :above)
        and (color == :rose) == (label.mark.verdict == :below)
    }
  }

  pen.font = font(13, weight: 600)
  for label in labels {
    dot = motion.dots.get(label.mark.name) else continue
    text = fitted(pen, label.text, 220.0)
    center = room.find(label.mark, pen.measure_text(text).width) else continue
    opacity = 1.0 - dot.at.distance_to(label.mark.at) / approach
    with_opacity(pen, opacity, () => {
      outline(pen, text, center)
      write(pen, text, center, ink_for(label.mark.verdict), align: :center)
    })
  }
}

// A dark outline keeps a name legible where it crosses the funnel's edge.
fn outline(pen: Pen, text: Str, center: Point) {
  pen.text_align = :center
  pen.text_baseline = :middle
  pen.stroke_style = Ink.night.at(0.75)
  pen.line_width = 4
  pen.line_join = :round
  pen.stroke_text(text, center.x, center.y)
}
