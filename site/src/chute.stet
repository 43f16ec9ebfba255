// A chute runs from where a drop lands to a spout above the next part. It can be made longer
// without moving either end, so that retiming a machine never disturbs its layout.
import math { pi, tau }
import ./figure { Shape, rod, solid, through }
import ./geometry { Disc, Vector, arc, polar, xy }
import ./inks { Ink }
import ./motion { Track }

// A drop's average speed, in units for each millisecond.
const speed = 0.15

// The chute ends in a bend that turns the drop straight down.
pub const bend_radius = 14.0

// Less extra length than this would make too tight a loop, so it's put into dips.
const shortest_loop = 50.0

// From the middle of a drop to the middle of the rail that it rolls on.
const rail_gap = 15.0

pub data Chute { head: Vector, spout: Vector }

// This is 1 for a chute that runs to the right, and -1 for one that runs to the left.
pub fn Chute.heading(self) -> F64 {
  if @spout.x < @head.x { -1.0 } else { 1.0 }
}

pub fn Chute.foot(self) -> Vector { @spout - xy(@heading(), 1) * bend_radius }

fn Chute.bend(self, radius: F64 = bend_radius) -> List<Vector> {
  arc(@foot() + xy(0, bend_radius), radius, -90, 90.0 * @heading() - 90.0)
}

// How long a drop takes if the chute is left straight.
pub fn Chute.direct_time(self) -> Size { (@track(0).length() / speed).to_int_clamped(1, 60_000) }

// The drop's path, made long enough to take `extra_time` more at the usual speed.
pub fn Chute.track(self, extra_time: Int) -> Track { Track(@run(extra_time) + @bend()) }

// The part of that path that comes before the bend.
fn Chute.run(self, extra_time: Int) -> List<Vector> {
  extra = F64(extra_time) * speed
  if extra_time == 0 { return [@head, @foot()] }
  if extra < shortest_loop { @dips_that_add(extra) } else { @loop_that_adds(extra) }
}

fn Chute.loop_that_adds(self, extra: F64) -> List<Vector> {
  radius = extra / tau
  bottom = (@foot() - @head).angle() + 90.0 * @heading()
  center = @head.toward(@foot(), 0.5) - polar(radius, bottom)
  [@head] + arc(center, radius, bottom, bottom - 360.0 * @heading()) + [@foot()]
}

// A wave's length has no simple formula, so this finds the depth by halving.
fn Chute.dips_that_add(self, extra: F64) -> List<Vector> {
  wanted = @head.distance(@foot()) + extra
  var shallow = 0.0, deep = 64.0
  for _ in 0..14 {
    depth = (shallow + deep) / 2.0
    if Track(@dips(depth)).length() < wanted { shallow = depth } else { deep = depth }
  }

  @dips(deep)
}

fn Chute.dips(self, depth: F64) -> List<Vector> {
  count = (@head.distance(@foot()) / 85.0).round().to_int_clamped(2, 40)
  List.filled_by(count * 20 + 1, i => {
    along = F64(i) / F64(count * 20)
    @head.toward(@foot(), along) + xy(0, depth * (along * F64(count) * pi).sin().powi(2))
  })
}

// The room that the chute needs, however it's lengthened. Dips hang below it, and a loop stands on
// its middle.
pub fn Chute.room(self) -> List<Disc> {
  foot = @foot()
  steps = (@head.distance(foot) / 36.0).to_int_clamped(2, 100)
  var room: List<Disc> = [
    Disc { center: @head, radius: 22 },
    Disc { center: foot, radius: 24 },
    Disc { center: @head.toward(foot, 0.5) - xy(0, 24), radius: 44 },
  ]
  for i in 1..steps {
    room.push(Disc { center: @head.toward(foot, F64(i) / F64(steps)) + xy(0, 19), radius: 37 })
  }

  room
}

// The rail runs beside the drop's path, under it on the straight and outside it in a loop.
pub fn Chute.shapes(self, extra_time: Int, ink: Ink) -> List<Shape> {
  path = @run(extra_time)
  backstop = arc(@head, rail_gap, 90.0 + 100.0 * @heading(), 90.0 + 10.0 * @heading())
  rail = List.filled_by(path.size, i => {
    along = path[min(i + 1, path.size - 1)] - path[max(i - 1, 0)]
    path[i] + polar(rail_gap, along.angle() + 90.0 * @heading())
  })

  rod(through(backstop + rail), ink)
    + [solid(through(@bend(radius: 28) + @bend(radius: 1).reversed()) + "Z", ink)]
}
