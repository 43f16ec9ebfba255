// The chain of buckets that closes every circuit. It takes a drop under its bottom pulley, up the
// far side and over the top, and throws it back the way that it came.
import ../figure {
  Cue, Piece, Pose, Shape, around, circle, line, rivet, rod, solid, still, through, wedge,
}
import ../geometry { Vector, arc, origin, xy }
import ../motion { Track }
import ../timetable { beat }
import ./conveyor { Conveyor, feed_time, pickup }
import ./mechanism { Mechanism }

const radius = 36.0
const bucket_spacing = 80.0
const bottom = pickup + xy(radius, 30)
const base = bottom + xy(0, 64)

// The lift stands between these distances from its inlet.
pub const near_edge = 28.0
pub const far_edge = 140.0

fn top(height: F64) -> Vector { xy(bottom.x, -height) }

fn chain(height: F64) -> Conveyor {
  way_up = [pickup] + arc(bottom, radius, 180, 0) + arc(top(height), radius, 0, -135)
  ring = Track(way_up + arc(top(height), radius, -135, -180) + [pickup])
  buckets = (ring.length() / bucket_spacing).round().to_int_clamped(4, 1000)
  ride = Track(way_up).length() / ring.length() * F64(buckets * beat)
  Conveyor {
    ring,
    buckets,
    delay: feed_time + ride.round().to_int_clamped(0, 500_000),
    tip_angle: -80,
  }
}

pub fn mechanism(height: F64) -> Mechanism {
  buckets = chain(height)

  // The layout keeps a whole column clear for the lift, so it needs no other room.
  Mechanism {
    delay: buckets.delay,
    carry: conveyor.carry(buckets, _),
    launch: xy(-170, -30),
    base,
    room: [],
  }
}

pub fn pieces(height: F64) -> List<Piece> {
  buckets = chain(height)
  mast = rod(through([top(height), base]), :warm, width: 9)
  pulley: List<Shape> = [
    solid(circle(origin, radius), :glass),
    solid(around(3, angle => wedge(radius, angle, angle + 60.0)), :brass),
    rivet(origin),
  ]

  [
    still(mast + [line(through(buckets.ring.points))]),
    Piece { shapes: pulley, motion: turn(top(height), _) },
    Piece { shapes: pulley, motion: turn(bottom, _) },
  ] + buckets.pieces(:cool)
}

// A third of a turn is about one bucket's worth of chain.
fn turn(center: Vector, cue: Cue) -> Pose {
  Pose { at: center, angle: -120.0 * F64(cue.now) / F64(beat) }
}
