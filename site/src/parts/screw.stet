// An Archimedes screw in a glass tube, which winds its drops uphill by one blade in each beat.
import ../figure { Cue, Piece, Pose, Shape, cog, line, rivet, solid, still, through }
import ../geometry { Disc, Vector, disc, origin, xy }
import ../motion { ramp }
import ../timetable { beat }
import ./mechanism { Mechanism, trestle }

const blades = 4
pub const delay = blades * beat

const length = 184.0
const incline = -32.0
const base = xy(96, 36)

// A point that's given along the tube and across it.
fn in_tube(along: F64, across: F64) -> Vector { xy(along, across).turned(incline) }

pub fn mechanism() -> Mechanism {
  tube =
    [-20.0, 35.0, 80.0, 120.0, 160.0].map(along => Disc { center: in_tube(along, 0), radius: 36 })
  Mechanism { delay, carry, launch: xy(150, -120), base, room: tube + [disc(96, 6, 54)] }
}

fn carry(time: Int) -> Vector { in_tube(length * ramp(time, 0, delay), 0) }

pub fn pieces() -> List<Piece> {
  corners = [
    in_tube(-24, -4),
    in_tube(20, -20),
    in_tube(length - 6.0, -20),
    in_tube(length - 6.0, 20),
    in_tube(-24, 20),
  ]
  tube = solid(through(corners) + "Z", :glass)
  shaft = line(through([in_tube(-24, 0), in_tube(length - 6.0, 0)]))
  blade: List<Shape> = [solid("M-7 -19C9 -14 -1 8 9 19C-9 14 1 -8 -7 -19Z", :warm)]
  [
    still(trestle(in_tube(113, 0), base) + [tube, shaft]),
    Piece { shapes: [solid(cog(8), :brass), rivet(origin)], motion: crank },
  ] + List.filled_by(blades, i => Piece { shapes: blade, motion: wind(i, _) })
}

fn crank(cue: Cue) -> Pose {
  Pose { at: in_tube(-38, 4), angle: 90.0 * F64(cue.now) / F64(beat) }
}

// A blade grows in just behind a drop, and shrinks away at the top.
fn wind(blade: Int, cue: Cue) -> Pose {
  time = (cue.now + blade * beat).floor_mod(delay)
  scale = ramp(time, 50, 200) - ramp(time, delay - 200, delay - 50)
  Pose { at: carry(time) - in_tube(15, 0), angle: incline, scale }
}
