// The picture's colors, and the few kinds of mark that it's made of.
import browser
import math { tau }
import ./geometry { Point }
import ../rules/chance { Verdict }

pub type Pen = CanvasRenderingContext2D

// Gold and rose are kept for the places that are outside the funnel. style.css has the same ones.
pub table Ink | rgb: Str {
  night       | "10 16 32"
  chalk       | "236 241 250"
  mist        | "150 165 194"
  bar         | "104 134 226"
  plum        | "176 132 232"
  luck        | "64 224 208"
  gold        | "255 196 61"
  rose        | "255 105 140"
}

pub table ink_for(verdict: Verdict) -> Ink {
  :within => :chalk
  :above  => :gold
  :below  => :rose
}

pub fn Ink.at(self, opacity: F64) -> Text { "rgb({@rgb} / {opacity.to_fixed(3)})" }

pub fn font(size: Int, weight: Int = 400) -> Text { "{weight} {size}px system-ui, sans-serif" }

pub fn write(pen: Pen, text: Str, at: Point, ink: Ink, align: CanvasTextAlign = :left) {
  pen.fill_style = ink.at(1.0)
  pen.text_align = align
  pen.text_baseline = :middle
  pen.fill_text(text, at.x, at.y)
}

// Cuts the text short, with an ellipsis, if it's too wide in the pen's font.
pub fn fitted(pen: Pen, text: Str, width: F64) -> Text {
  if pen.measure_text(text).width <= width { return text }
  var start = ""
  for letter in text.chars {
    if pen.measure_text("{start}{letter}…").width > width { break }
    start.push_char(letter)
  }

  "{start.trim()}…"
}

pub fn disc(pen: Pen, center: Point, radius: F64, color: Str) {
  pen.fill_style = color
  pen.begin_path()
  pen.arc(center.x, center.y, radius, 0, tau)
  pen.fill()
}

pub fn line(pen: Pen, from: Point, to: Point, color: Str, width: F64 = 1.0) {
  pen.stroke_style = color
  pen.line_width = width
  pen.line_cap = :round
  pen.begin_path()
  pen.move_to(from.x, from.y)
  pen.line_to(to.x, to.y)
  pen.stroke()
}

pub fn with_opacity(pen: Pen, opacity: F64, paint: fn()) {
  if opacity <= 0.0 { return }
  pen.save()
  pen.global_alpha = pen.global_alpha * opacity
  paint()
  pen.restore()
}
