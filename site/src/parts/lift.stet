// The chain of buckets that closes every circuit. It takes a drop under its bottom pulley, up the
// far side and over the top, and throws it back the way that it came.
import ../geometry { Vector, arc, xy }
import ../motion { Track }
import ../timetable { beat }
import ./conveyor { Conveyor, feed_time, pickup }
import ./mechanism { Mechanism }

const radius = 36.0
const bucket_spacing = 80.0
const bottom = pickup + xy(radius, 30)

// The lift stands between these distances from its inlet.
pub const near_edge = 28.0
pub const far_edge = 140.0

pub const launch = xy(-170, -30)

fn top(height: F64) -> Vector { xy(bottom.x, -height) }

pub fn mechanism(height: F64) -> Mechanism {
  way_up = [pickup] + arc(bottom, radius, 180, 0) + arc(top(height), radius, 0, -135)
  ring = Track(way_up + arc(top(height), radius, -135, -180) + [pickup])
  buckets = (ring.length() / bucket_spacing).round().to_int_clamped(4, 1000)
  ride = Track(way_up).length() / ring.length() * F64(buckets * beat)
  chain = Conveyor { ring, buckets, delay: feed_time + ride.round().to_int_clamped(0, 500_000) }

  // The layout keeps a whole column clear for the lift, so it needs no other room.
  Mechanism { delay: chain.delay, carry: conveyor.carry(chain, _), launch, room: [] }
}
