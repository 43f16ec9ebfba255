import ../geometry { Disc, Vector }

// All that the rest of the machine needs to know about a part. A part is described facing right,
// with the point where it takes a drop as the origin.
pub data Mechanism {
  // How long it holds each drop.
  delay: Size,
  // Where the drop is, at any time up to the delay.
  carry: fn(Int) -> Vector,
  // The drop's velocity as it's released.
  launch: Vector,
  room: List<Disc>,
}
