// The whole picture of a machine, from back to front.
import ./cup
import ./drizzle { Drop }
import ./figure { Cue, Figure, Pose, Shape, line, solid, still, through }
import ./geometry { Vector, xy }
import ./inks { Ink }
import ./machine { Machine }

const chute_inks: [Ink; 3] = [:brass, :cool, :warm]

pub fn figures(machine: Machine) -> List<Figure> {
  var all: List<Figure> = [scaffolding(machine)]
  for i in 0..machine.stages().size {
    all.extend([part(machine, i), chute(machine, i)])
    if machine.stages()[i].remedy is :waiting_cup(_) { all.push(waiting_cup(machine, i)) }
  }

  all
}

pub fn cue(machine: Machine, figure: Figure, now: Int) -> Cue {
  since_drop = machine.drizzle.time_since(figure.phase, now)
  Cue { now, since_drop, loop_time: machine.loop_time() }
}

fn part(machine: Machine, stage: Size) -> Figure {
  station = machine.layout.stations[stage]
  Figure {
    name: station.label(),
    pieces: station.pieces(),
    phase: machine.stages()[stage].start,
    anchor: station.inlet,
    facing: station.facing,
  }
}

fn chute(machine: Machine, stage: Size) -> Figure {
  timing = machine.stages()[stage]
  shapes =
    machine.layout.routes[stage].chute().shapes(timing.remedy.chute_time(), chute_inks[stage % 3])
  Figure { name: "Chute", pieces: [still(shapes)], phase: timing.start + timing.trip.delay }
}

fn waiting_cup(machine: Machine, stage: Size) -> Figure {
  route = machine.layout.routes[stage]
  Figure {
    name: "Waiting cup",
    pieces: cup.pieces(),
    phase: machine.stages()[stage].end - cup.drip_time,
    anchor: route.inlet,
    facing: route.chute().heading(),
  }
}

// Towers and posts are printed faintly, so that they seem to stand behind the machine.
fn scaffolding(machine: Machine) -> Figure {
  ground = machine.layout.ground()
  var path = ""
  for station in machine.layout.stations {
    path.add(tower(station.locate(station.mechanism.base), ground))
  }

  for route in machine.layout.routes {
    for top in [route.chute().head, route.chute().foot()] {
      path.add(through([top + xy(0, 16), xy(top.x, ground)]))
    }
  }

  Figure { name: "Scaffolding", pieces: [still([line(path, ink: :faint)])] }
}

fn tower(top: Vector, ground: F64) -> Text {
  foot = xy(top.x, ground)
  half = xy(20, 0)
  braces = ((ground - top.y) / 40.0).to_int_clamped(1, 1000)
  zigzag = List.filled_by(braces + 1, i => {
    top.toward(foot, F64(i) / F64(braces)) + if i % 2 == 0 { half } else { -half }
  })

  through([top - half, foot - half]) + through([top + half, foot + half]) + through(zigzag)
}

// The first drop of each loop has a color of its own, which lets the eye find the loop.
pub fn drop_shapes(drop: Drop) -> List<Shape> {
  [
    Shape {
      ..solid(
        "M0 -18C3 -11 10 -7 10 0A10 10 0 0 1 -10 0C-10 -7 -3 -11 0 -18Z",
        if drop.slot == 0 { :leader } else { :water },
      ),
      width: 2,
    },
    line("M-5 0A5 5 0 0 0 -1 5", ink: :glass, width: 2),
  ]
}

// A drop's tail trails behind it, and points up when it's at rest.
pub fn drop_pose(machine: Machine, drop: Drop, now: Int) -> Pose {
  at = machine.position(drop, now)
  tail = machine.position(drop, now - 70) - at - xy(0, 9)
  Pose { at, angle: tail.angle() + 90.0 }
}
