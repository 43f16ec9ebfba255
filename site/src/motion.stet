// The ways that things move: along a track, through the air, or from one pose to another.
import ./geometry { Vector, xy }

// Lengths are in the picture's own units. Speeds and gravity are by the second.
pub const gravity = 900.0
pub const drop_radius = 10.0

// Rises steadily from 0 to 1 between two times, and stays there.
pub fn ramp(time: Int, from: Int, to: Int) -> F64 {
  (F64(time - from) / F64(to - from)).clamp(0, 1)
}

// A ramp that starts and stops gently.
pub fn ease(time: Int, from: Int, to: Int) -> F64 {
  share = ramp(time, from, to)
  share * share * (3.0 - 2.0 * share)
}

// A ramp that starts fast and comes to rest.
pub fn coast(time: Int, from: Int, to: Int) -> F64 { 1.0 - (1.0 - ramp(time, from, to)).powi(2) }

pub fn thrown(from: Vector, velocity: Vector, time: Int) -> Vector {
  seconds = F64(time) / 1000.0
  from + velocity * seconds + xy(0, gravity * seconds * seconds / 2.0)
}

// The one arc under gravity that joins two points in a given time.
pub data Flight { from: Vector, to: Vector, duration: Size }

pub fn Flight.at(self, time: Int) -> Vector {
  sag = gravity * F64(time) * F64(time - @duration) / 2_000_000.0
  @from.toward(@to, F64(time) / F64(@duration)) + xy(0, sag)
}

// A line through some points, with the distance along it to each.
pub type Track { pub readonly points: List<Vector>, distances: List<F64> }

pub fn Track.new(take points: List<Vector>) -> Track {
  require points.size >= 2

  var distances: List<F64> = [0.0]
  for i in 1..points.size {
    distances.push(distances[i - 1] + points[i - 1].distance(points[i]))
  }

  Track { points, distances }
}

pub fn Track.length(self) -> F64 { @distances[@distances.size - 1] }

// The point at a share of the length, from 0 to 1.
pub fn Track.at(self, share: F64) -> Vector {
  distance = share * @length()
  next = @distances.partition_point(passed => passed <= distance)
  if next == @points.size { return @points[next - 1] }
  (from, to) = (@distances[next - 1], @distances[next])
  @points[next - 1].toward(@points[next], (distance - from) / (to - from))
}
