// A ring of hanging buckets, which both the wheel and the lift are built round. A drop rolls down
// a tray into a passing bucket, and rides until that's tipped.
import ../geometry { Vector, xy }
import ../motion { Track, ramp }
import ../timetable { beat }

// Where and when the drop meets its bucket.
pub const pickup = xy(50, 18)
pub const feed_time = 400

// The ring starts and ends at the pickup, and moves on by one bucket in each beat.
pub data Conveyor { ring: Track, buckets: Int, delay: Size }

fn Conveyor.bucket_at(self, since_pickup: Int) -> Vector {
  @ring.at(F64(since_pickup) / F64(@buckets * beat))
}

pub fn carry(conveyor: Conveyor, time: Int) -> Vector {
  if time >= feed_time { return conveyor.bucket_at(time - feed_time) }
  rolled = ramp(time, 0, feed_time).pow(1.3)
  fallen = ramp(time, 250, feed_time).powi(2)
  xy(pickup.x * rolled, 6.0 * rolled + (pickup.y - 6.0) * fallen)
}
