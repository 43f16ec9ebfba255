import ../figure { Shape, line, rod, through }
import ../geometry { Disc, Vector, xy }

// All that the rest of the machine needs to know about a part. A part is described facing right,
// with the point where it takes a drop as the origin.
pub data Mechanism {
  // How long it holds each drop.
  delay: Size,
  // Where the drop is, at any time up to the delay.
  carry: fn(Int) -> Vector,
  // The drop's velocity as it's released.
  launch: Vector,
  // The middle of the shelf that it stands on.
  base: Vector,
  room: List<Disc>,
}

// Two legs that hold a pivot above a part's base.
pub fn trestle(pivot: Vector, base: Vector) -> List<Shape> {
  (left, right) = (base - xy(36, 0), base + xy(36, 0))
  brace = line(through([pivot.toward(left, 0.7), pivot.toward(right, 0.7)]))
  [brace] + rod(through([left, pivot, right]), :cool, width: 4)
}
