// An umbrella in a flowerpot, which gives a little and bounces its drop away.
import ../figure { Cue, Piece, Pose, line, rod, solid, still }
import ../geometry { Vector, disc, xy }
import ../motion { coast, ramp }
import ./mechanism { Mechanism }

pub const delay = 160

const lean = 24.0
const base = xy(-42, 122)

pub fn mechanism() -> Mechanism {
  Mechanism {
    delay,
    carry,
    launch: xy(335, -370),
    base,
    room: [disc(-22, 56, 72), disc(-42, 100, 50)],
  }
}

// How far the canopy is pushed down. After the bounce, it quivers to a stop.
fn give(time: Int) -> F64 {
  14.0 * (F64(time) / F64(delay) * 180.0).to_radians().sin() * (1.0 - coast(time, 80, 900))
}

fn carry(time: Int) -> Vector { xy(0, give(time)).turned(lean) }

pub fn pieces() -> List<Piece> {
  canopy = rod("M0 50V92", :brass, width: 2) + [
    solid(
      "M-66 60C-62 -6 62 -6 66 60Q53 48 40 60Q27 48 14 60Q0 48 -14 60Q-27 48 -40 60Q-53 48 -66 60Z",
      :warm,
    ),
    solid(
      "M0 11Q-36 18 -40 60Q-27 48 -14 60Q-13 28 0 11Q36 18 40 60Q27 48 14 60Q13 28 0 11Z",
      :glass,
    ),
  ]
  pot = [solid("M-62 78H-14L-24 122H-58Z", :cool), line("M-60 90H-17")]
  [Piece { shapes: canopy, motion: bounce }, still(pot)]
}

fn bounce(cue: Cue) -> Pose { Pose { at: carry(cue.since_drop), angle: lean } }
