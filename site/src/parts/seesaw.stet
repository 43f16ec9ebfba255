// A plank that tips as a drop rolls out along it, and is levelled again by a duck.
import ../figure { Cue, Piece, Pose, line, rivet, solid, still, through }
import ../geometry { Vector, disc, origin, xy }
import ../motion { ease, ramp }
import ./mechanism { Mechanism }

pub const delay = 650

const pivot = xy(20, 15)
const half_length = 88.0
const base = xy(pivot.x, 72)

pub fn mechanism() -> Mechanism {
  Mechanism {
    delay,
    carry,
    launch: xy(245, 105),
    base,
    room: [disc(-48, -14, 44), disc(20, 44, 52), disc(80, 32, 34)],
  }
}

fn angle(time: Int) -> F64 { 22.0 * (ease(time, 180, delay) - ease(time, delay, 990)) }

fn carry(time: Int) -> Vector {
  rolled = (pivot.x + half_length) * ramp(time, 0, delay).pow(1.6)
  pivot + (xy(rolled, 0) - pivot).turned(angle(time))
}

pub fn pieces() -> List<Piece> {
  corners = [xy(-half_length, -5), xy(half_length, -5), xy(half_length, 5), xy(-half_length, 5)]
  plank = [
    solid(through(corners) + "Z", :glass),
    solid("M-66 -5h22v10h-22ZM-22 -5h44v10h-44ZM44 -5h22v10h-22Z", :warm),
    rivet(origin),
  ]
  duck = [
    solid("M-58 -44l13 4l-13 6Z", :warm),
    solid(
      "M-102 -32Q-90 -23 -77 -28A13 13 0 1 1 -61 -28C-50 -20 -54 -5 -68 -5H-84Q-101 -8 -102 -32Z",
      :brass,
    ),
    line("M-87 -19q6 9 16 2M-66 -41h0.1"),
  ]

  [still([solid("M20 15L48 72H-8Z", :cool)]), Piece { shapes: duck[..] + plank, motion: tip }]
}

fn tip(cue: Cue) -> Pose { Pose { at: pivot, angle: angle(cue.since_drop) } }
