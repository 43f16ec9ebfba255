// The whole picture of a machine, from back to front.
import ./backdrop
import ./cup
import ./design { Design }
import ./drizzle { Crowd, Drop }
import ./figure { Cue, Figure, Placement, Pose, Shape, line, solid, still }
import ./geometry { xy }
import ./inks { Ink }
import ./machine { Machine }
import ./scenery

pub const typeface: Literal = "Iowan Old Style, Palatino Linotype, Palatino, Georgia, serif"

const chute_inks: [Ink; 3] = [:brass, :cool, :warm]

pub fn figures(machine: Machine, crowd: Crowd, seed: Int) -> List<Figure> {
  var all: List<Figure> = [
    backdrop.landscape(machine.layout),
    backdrop.scaffolding(machine.layout),
    backdrop.ground(machine.layout),
  ]
  all.append(scenery.scatter(machine.layout, crowd, seed))
  for i in 0..machine.stages().size {
    all.extend([part(machine, i), chute(machine, i)])
    if machine.stages()[i].remedy is :waiting_cup(_) { all.push(waiting_cup(machine, i)) }
  }

  all
}

// A line of text, placed on the backdrop's sheet.
pub data Lettering { name: Literal, text: Text, y: F64, size: Int, style: Literal }

pub fn caption(design: Design, machine: Machine) -> List<Lettering> {
  ground = machine.layout.shape.ground()
  [
    Lettering { name: "name", text: design.title(), y: ground + 43.0, size: 30, style: "italic" },
    Lettering {
      name: "facts",
      text: facts(machine, design.seed),
      y: ground + 71.0,
      size: 18,
      style: "normal",
    },
  ]
}

// The small print under the machine's name.
pub fn facts(machine: Machine, seed: Int) -> Text {
  (drops, timetable) = (machine.drizzle.drops().size, machine.drizzle.timetable)
  loops = timetable.loops.with_noun("loop", "loops")
  "No. {seed} · {drops} drops · once round in {loops} of {timetable.length.text()} seconds"
}

pub fn cue(machine: Machine, figure: Figure, now: Int) -> Cue {
  since_drop = machine.drizzle.time_since(figure.phase, now)
  Cue { now, phase: figure.phase, since_drop, loop_time: machine.loop_time() }
}

fn part(machine: Machine, stage: Size) -> Figure {
  station = machine.layout.stations[stage]
  Figure {
    name: station.label(),
    pieces: station.pieces(),
    phase: machine.stages()[stage].start,
    placement: Placement { anchor: station.inlet, facing: station.facing },
  }
}

fn chute(machine: Machine, stage: Size) -> Figure {
  timing = machine.stages()[stage]
  shapes =
    machine.layout.routes[stage].chute().shapes(timing.remedy.chute_time(), chute_inks[stage % 3])
  Figure { name: "Chute", pieces: [still(shapes)], phase: timing.start + timing.trip.delay }
}

fn waiting_cup(machine: Machine, stage: Size) -> Figure {
  fed = machine.layout.stations[(stage + 1) % machine.stages().size]

  // Its handle points away from the part that it feeds.
  Figure {
    name: "Waiting cup",
    pieces: cup.pieces(),
    phase: machine.stages()[stage].end - cup.drip_time,
    placement: Placement { anchor: fed.inlet, facing: -fed.facing },
  }
}

// The first drop of each loop has a color of its own, which lets the eye find the loop.
pub fn drop_shapes(drop: Drop) -> List<Shape> {
  [
    Shape {
      ..solid(
        "M0 -18C3 -11 10 -7 10 0A10 10 0 0 1 -10 0C-10 -7 -3 -11 0 -18Z",
        if drop.slot == 0 { :leader } else { :water },
      ),
      width: 2,
    },
    line("M-5 0A5 5 0 0 0 -1 5", ink: :glass, width: 2),
  ]
}

// A drop's tail trails behind it, and points up when it's at rest. It aims at a point above where
// the drop just was. That's higher than any bucket or chute lifts a drop in the time, or the drop
// would pass through the point and its tail would flip.
pub fn drop_pose(machine: Machine, drop: Drop, now: Int) -> Pose {
  at = machine.position(drop, now)
  tail = machine.position(drop, now - 70) - at - xy(0, 20)
  Pose { at, angle: tail.angle() + 90.0 }
}
