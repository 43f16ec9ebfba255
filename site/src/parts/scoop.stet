// A ladle on a pivot, which swings under and flings its drop up and away.
import ../figure { Cue, Piece, Pose, circle, rivet, rod, solid, still }
import ../geometry { Vector, disc, origin, polar, xy }
import ../motion { coast, ease, ramp }
import ./mechanism { Mechanism, trestle }

pub const delay = 500

const arm = 100.0
const rest_angle = 40.0
const pivot = -xy(0, arm).turned(rest_angle)
const base = xy(pivot.x, 52)

pub fn mechanism() -> Mechanism {
  Mechanism {
    delay,
    carry,
    launch: polar(513, -58),
    base,
    room: [disc(64, -80, 36), disc(12, -6, 34), disc(64, 14, 58), disc(126, -30, 54)],
  }
}

// It swings forward, follows through, and goes back for the next drop.
fn angle(time: Int) -> F64 {
  rest_angle
    - 98.0 * ramp(time, 0, delay).pow(1.5)
    - 10.0 * coast(time, delay, 580)
    + 108.0 * ease(time, 580, 990)
}

fn carry(time: Int) -> Vector { pivot + xy(0, arm).turned(angle(time)) }

pub fn pieces() -> List<Piece> {
  ladle = rod("M0 -22V44C0 70 -22 70 -22 98", :brass) + [
    solid("M-25 97A25 22 0 0 0 25 97Z", :warm),
    solid(circle(xy(0, -26), 12), :warm),
    rivet(origin),
  ]

  [still(trestle(pivot, base)), Piece { shapes: ladle, motion: swing }]
}

fn swing(cue: Cue) -> Pose { Pose { at: pivot, angle: angle(cue.since_drop) } }
