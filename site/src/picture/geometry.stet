// Positions on the canvas, in CSS pixels from its top left corner.

pub data Point { x: F64 = 0.0, y: F64 = 0.0 }

pub fn Point.new(x: F64, y: F64) -> Point { Point { x, y } }

pub fn Point.distance_to(self, other: Point) -> F64 { (@x - other.x).hypot(@y - other.y) }

pub data Area { left: F64 = 0.0, top: F64 = 0.0, right: F64, bottom: F64 }

pub fn Area.around(center: Point, across: F64, down: F64) -> Area {
  Area {
    left: center.x - across,
    top: center.y - down,
    right: center.x + across,
    bottom: center.y + down,
  }
}

pub fn Area.holds(self, other: Area) -> Bool {
  @left <= other.left and other.right <= @right and @top <= other.top and other.bottom <= @bottom
}

pub fn Area.overlaps(self, other: Area) -> Bool {
  @left < other.right and other.left < @right and @top < other.bottom and other.top < @bottom
}

pub fn Area.width(self) -> F64 { @right - @left }

pub fn Area.height(self) -> F64 { @bottom - @top }

pub fn Area.is_narrow(self) -> Bool { @width() < 560.0 }

pub fn mix(from: F64, to: F64, share: F64) -> F64 { from + (to - from) * share }

// Rises smoothly from 0 to 1 as `progress` goes from `start` to `end`.
pub fn eased(progress: F64, start: F64, end: F64) -> F64 {
  share = ((progress - start) / (end - start)).clamp(0.0, 1.0)
  share * share * (3.0 - 2.0 * share)
}
