// A position or a velocity. As in SVG, y points down, and angles are in degrees, clockwise.
pub data Vector { x: F64, y: F64 }
pub Vector is vector

pub const origin = Vector { x: 0.0, y: 0.0 }

pub fn xy(x: F64, y: F64) -> Vector { Vector { x, y } }

pub fn Vector.length(self) -> F64 { (@x * @x + @y * @y).sqrt() }
pub fn Vector.distance(self, other: Vector) -> F64 { (other - self).length() }
pub fn Vector.angle(self) -> F64 { @y.atan2(@x).to_degrees() }
pub fn Vector.toward(self, other: Vector, share: F64) -> Vector { self + (other - self) * share }

pub fn Vector.turned(self, angle: F64) -> Vector {
  (sin, cos) = (angle.to_radians().sin(), angle.to_radians().cos())
  xy(@x * cos - @y * sin, @x * sin + @y * cos)
}

// An angle of 0 points right.
pub fn polar(length: F64, angle: F64) -> Vector { xy(length, 0).turned(angle) }

// Points along a circle, from one angle to another, including both ends.
pub fn arc(center: Vector, radius: F64, from: F64, to: F64) -> List<Vector> {
  steps = ((to - from).abs() / 7.5).ceil().to_int_clamped(1, 96)
  List.filled_by(steps + 1, i => center + polar(radius, from + (to - from) * F64(i) / F64(steps)))
}

// The room that something takes up is a list of these.
pub data Disc { center: Vector, radius: F64 }

pub fn disc(x: F64, y: F64, radius: F64) -> Disc { Disc { center: xy(x, y), radius } }

pub fn Disc.touches(self, other: Disc) -> Bool {
  (across, down) = (other.center.x - @center.x, other.center.y - @center.y)
  reach = @radius + other.radius
  across * across + down * down < reach * reach
}

pub fn any_touch(these: [Disc], those: [Disc]) -> Bool {
  these.any(one => those.any(other => one.touches(other)))
}

pub data Frame { left: F64, top: F64, width: F64, height: F64 }

// The point at these shares of the frame's width and height.
pub fn Frame.point(self, across: F64, down: F64) -> Vector {
  xy(@left + @width * across, @top + @height * down)
}

pub fn Frame.shorter_side(self) -> F64 { min(@width, @height) }

pub fn Frame.overlaps(self, other: Frame) -> Bool {
  other.left - @width < @left < other.left + other.width
    and other.top - @height < @top < other.top + other.height
}

pub fn Frame.view_box(self) -> Text {
  [@left, @top, @width, @height].map(n => n.to_fixed(1)).join(" ")
}

pub fn bounds(room: [Disc]) -> Frame {
  var left = F64.max_value(), top = F64.max_value()
  var right = F64.min_value(), bottom = F64.min_value()
  for one in room {
    (left, right) = (min(left, one.center.x - one.radius), max(right, one.center.x + one.radius))
    (top, bottom) = (min(top, one.center.y - one.radius), max(bottom, one.center.y + one.radius))
  }

  Frame { left, top, width: right - left, height: bottom - top }
}

expect xy(3, 0).turned(90).distance(xy(0, 3)) < 0.001
expect disc(0, 0, 3).touches(disc(3, 4, 2.1)) and not disc(0, 0, 3).touches(disc(3, 4, 2))
