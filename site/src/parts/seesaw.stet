// A plank that tips as a drop rolls out along it, and is levelled again by a duck.
import ../geometry { Vector, disc, xy }
import ../motion { ease, ramp }
import ./mechanism { Mechanism }

pub const delay = 650

const pivot = xy(20, 15)
const half_length = 88.0

pub fn mechanism() -> Mechanism {
  Mechanism {
    delay,
    carry,
    launch: xy(245, 105),
    room: [disc(-48, -14, 44), disc(20, 32, 38), disc(80, 32, 34)],
  }
}

fn angle(time: Int) -> F64 { 22.0 * (ease(time, 180, delay) - ease(time, delay, 990)) }

fn carry(time: Int) -> Vector {
  rolled = (pivot.x + half_length) * ramp(time, 0, delay).pow(1.6)
  pivot + (xy(rolled, 0) - pivot).turned(angle(time))
}
