// A wheel of eight buckets, which carries its drops up and over the top.
import ../figure {
  Cue, Piece, Pose, around, circle, line, rivet, rod, solid, spokes, still, tint, wedge,
}
import ../geometry { Disc, arc, disc, origin, polar, xy }
import ../motion { Track }
import ../timetable { beat }
import ./conveyor { Conveyor }
import ./mechanism { Mechanism, trestle }

pub const delay = 2150

const radius = 74.0
const pickup_angle = 157.5
const hub = conveyor.pickup - polar(radius, pickup_angle)
const base = hub + xy(0, 100)
const ring = Track(arc(hub, radius, pickup_angle, pickup_angle + 360.0))
const buckets = Conveyor { ring, buckets: 8, delay, tip_angle: 80 }

pub fn mechanism() -> Mechanism {
  Mechanism {
    delay,
    carry: conveyor.carry(buckets, _),
    launch: xy(175, -30),
    base,
    room: [
      disc(6, 4, 24),
      Disc { center: hub, radius: radius + 22.0 },
      Disc { center: base - xy(0, 30), radius: 56 },
    ],
  }
}

pub fn pieces() -> List<Piece> {
  wheel = [
    tint(around(8, angle => wedge(radius, angle, angle + 22.5)), :brass),
    line(spokes(16, 0, radius), width: 2),
  ]
    + rod(circle(origin, radius), :glass)
    + [solid(circle(origin, 17), :cool), rivet(origin)]
  [still(trestle(hub, base)), Piece { shapes: wheel, motion: turn }] + buckets.pieces(:warm)
}

fn turn(cue: Cue) -> Pose {
  Pose { at: hub, angle: pickup_angle + 45.0 * F64(cue.now - conveyor.feed_time) / F64(beat) }
}
