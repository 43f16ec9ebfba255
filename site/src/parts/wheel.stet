// A wheel of eight buckets, which carries its drops up and over the top.
import ../geometry { Disc, arc, disc, polar, xy }
import ../motion { Track }
import ./conveyor { Conveyor }
import ./mechanism { Mechanism }

pub const delay = 2150

const radius = 74.0
const pickup_angle = 157.5
const hub = conveyor.pickup - polar(radius, pickup_angle)

pub fn mechanism() -> Mechanism {
  ring = Track(arc(hub, radius, pickup_angle, pickup_angle + 360.0))
  buckets = Conveyor { ring, buckets: 8, delay }
  Mechanism {
    delay,
    carry: conveyor.carry(buckets, _),
    launch: xy(175, -30),
    room: [disc(6, 4, 24), Disc { center: hub, radius: radius + 22.0 }],
  }
}
