// A ring of hanging buckets, which both the wheel and the lift are built round. A drop rolls down
// a tray into a passing bucket, and rides until that's tipped.
import ../figure { Cue, Piece, Pose, Shape, rod, solid, still }
import ../geometry { Vector, xy }
import ../inks { Ink }
import ../motion { Track, ease, ramp }
import ../timetable { beat }

// Where and when the drop meets its bucket.
pub const pickup = xy(50, 18)
pub const feed_time = 400

// The ring starts and ends at the pickup, and moves on by one bucket in each beat.
pub data Conveyor { ring: Track, buckets: Int, delay: Size, tip_angle: F64 }

fn Conveyor.bucket_at(self, since_pickup: Int) -> Vector {
  @ring.at(F64(since_pickup) / F64(@buckets * beat))
}

pub fn carry(conveyor: Conveyor, time: Int) -> Vector {
  if time >= feed_time { return conveyor.bucket_at(time - feed_time) }
  rolled = ramp(time, 0, feed_time).pow(1.3)
  fallen = ramp(time, 250, feed_time).powi(2)
  xy(pickup.x * rolled, 6.0 * rolled + (pickup.y - 6.0) * fallen)
}

pub fn Conveyor.pieces(self, ink: Ink) -> List<Piece> {
  tray = still(rod("M-17 -2Q-16 14 0 15L26 18", :brass))
  bucket: List<Shape> = [solid("M-17 -5H17L12 18H-12Z", ink)]
  [tray] + List.filled_by(@buckets, i => Piece { shapes: bucket, motion: hang(copy self, i, _) })
}

// Drops are taken on the beat, so a bucket passes the pickup `feed_time` after every beat.
fn hang(conveyor: Conveyor, bucket: Int, cue: Cue) -> Pose {
  since_pickup = (cue.now - feed_time + bucket * beat).floor_mod(conveyor.buckets * beat)
  since_release = since_pickup + feed_time - conveyor.delay
  tipped = ease(since_release, -300, 30) - ease(since_release, 80, 460)
  Pose { at: conveyor.bucket_at(since_pickup), angle: conveyor.tip_angle * tipped }
}
