// Carries the picture from one state to the next. Each dot is on a spring to its mark, so a change
// of mind halfway through just bends its path.
import ./geometry { Point, mix }
import ./marks { Mark, have_different_names }
import ../scene { Scene }

// These are how hard the springs pull, in radians a second.
const drifting = 4.6
const darting = 30.0

const drift_seconds = 1.7
const golden_angle = 2.39996

pub data Dot {
  at: Point,
  velocity: Point = Point {},
  radius: F64 = 0.0,
  glow: F64 = 0.0,
  is_still: Bool = false,
}

// A dot glows only while it's on its mark, and that's outside the range. Once it's still, such a
// dot is fully lit.
spec fn Dot.is_true_to(self, mark: Mark) -> Bool {
  has_landed = identical(@at, mark.at)
  if mark.verdict == :within { return @glow == 0.0 }
  if @is_still { has_landed and @glow == 1.0 } else { has_landed or @glow == 0.0 }
}

// How much of each layer is showing, from 0 to 1.
pub data Layers {
  ladder: F64 = 1.0,
  axes: F64 = 0.0,
  funnel: F64 = 0.0,
  cabinet: F64 = 0.0,
  grid: F64 = 0.0,
}

pub data Motion {
  dots: Map<Text, Dot> = Map(),
  layers: Layers = Layers {},
  scene: Scene = :ranking,
  drift_left: F64 = 0.0,
}

// Returns whether anything has still to move.
pub fn Motion.advance(edit self, seconds: F64, scene: Scene, marks: [Mark]) -> Bool {
  // `marks_for` claims that the names are different.
  claim if have_different_names(marks) {
    every mark in marks { @dots.get(mark.name) is some(dot) and dot.is_true_to(mark) }
  }

  claim result or every _, dot in @dots { dot.is_still }

  if scene != @scene { @enter(scene) }
  @drift_left = max(@drift_left - seconds, 0.0)
  @layers = @layers.after(seconds, scene)

  pull = if @drift_left > 0.0 { drifting } else { darting }
  var dots = Map<Text, Dot>()
  for mark in marks {
    dots[mark.name] = (@dots.get(mark.name) else Dot { at: mark.at }).after(seconds, mark, pull)
  }

  @dots = dots
  @drift_left > 0.0 or @dots.any((_, dot) => not dot.is_still)
}

fn Motion.enter(edit self, scene: Scene) {
  if @scene == :ranking { @burst() }
  if not (@scene.has_funnel() and scene.has_funnel()) { @drift_left = drift_seconds }
  @scene = scene
}

// Turning by the golden angle scatters the dots evenly, however many there are.
fn Motion.burst(edit self) {
  var angle = 0.0
  for _, edit dot in @dots {
    angle += golden_angle
    dot.velocity = Point(600.0 + 1500.0 * angle.cos(), -700.0 + 1100.0 * angle.sin())
  }
}

fn Layers.after(self, seconds: F64, scene: Scene) -> Layers {
  is_plot = scene.has_funnel()
  Layers {
    ladder: faded(@ladder, seconds / (if scene == :ranking { 0.8 } else { -1.2 })),
    axes: faded(@axes, seconds / (if is_plot { 1.0 } else { -0.3 })),
    funnel: faded(@funnel, seconds / (if is_plot { 1.6 } else { -0.4 })),
    cabinet: faded(@cabinet, seconds / (if scene == :trophies { 1.5 } else { -0.3 })),
    grid: faded(@grid, seconds / (if scene == :record { 1.2 } else { -0.3 })),
  }
}

fn faded(level: F64, change: F64) -> F64 { (level + change).clamp(0.0, 1.0) }

fn Dot.after(self, seconds: F64, mark: Mark, pull: F64) -> Dot {
  (x, across) = spring(@at.x - mark.at.x, @velocity.x, pull, seconds)
  (y, down) = spring(@at.y - mark.at.y, @velocity.y, pull, seconds)
  if x.hypot(y) > 0.7 or across.hypot(down) > 30.0 {
    radius = mix(mark.radius, @radius, (-pull * seconds).exp())
    return Dot { at: Point(mark.at.x + x, mark.at.y + y), velocity: Point(across, down), radius }
  }

  // A dot lights up only once it has landed, so it's never lit while it crosses the funnel.
  is_outside = mark.verdict != :within
  glow = if is_outside { faded(@glow, seconds / 0.12) } else { 0.0 }
  Dot { at: mark.at, radius: mark.radius, glow, is_still: glow == 1.0 or not is_outside }
}

// Returns the new offset and speed. The spring is critically damped, so a dot doesn't swing past
// its rate, and it's solved exactly, so a step may be of any length.
fn spring(offset: F64, speed: F64, pull: F64, seconds: F64) -> (F64, F64) {
  (push, decay) = (speed + pull * offset, (-pull * seconds).exp())
  ((offset + push * seconds) * decay, (speed - pull * push * seconds) * decay)
}
