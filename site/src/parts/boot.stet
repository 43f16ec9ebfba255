// A rain boot on a ram. It's wound back while its drop sits on a tee, and then let fly.
import ../figure { Cue, Piece, Pose, cog, line, rivet, rod, solid, spokes, still }
import ../geometry { Vector, disc, origin, xy }
import ../motion { coast, ease, ramp }
import ./mechanism { Mechanism }

pub const delay = 620

const ankle = xy(-60, -8)
const base = xy(-76, 46)

pub fn mechanism() -> Mechanism {
  Mechanism {
    delay,
    carry,
    launch: xy(345, -400),
    base,
    room: [disc(-146, 6, 58), disc(-76, 2, 54), disc(-14, 26, 36)],
  }
}

fn carry(_time: Int) -> Vector { origin }

pub fn pieces() -> List<Piece> {
  boot = rod("M0 0H-100", :glass) + [
    solid("M-17 -34H16L15 -18C22 -10 50 -12 50 6V12H-18Z", :brass),
    solid("M-19 -42H18V-33H-19ZM-18 10H50V17H6L4 14L2 17H-18Z", :warm),
  ]

  [
    Piece { shapes: boot, motion: kick },
    still([
      solid("M-11 9Q0 15 11 9L3 24V38H-3V24Z", :glass),
      solid("M-156 -8H-132L-124 38H12V46H-166Z", :cool),
    ]),
    Piece { shapes: [solid(cog(10), :warm), line(spokes(5, 9, 17)), rivet(origin)], motion: wind },
  ]
}

// The toe comes back to the tee just as the delay ends.
fn wound(time: Int) -> F64 { ease(time, 0, 480) - ramp(time, 520, delay).powi(2) }

fn kick(cue: Cue) -> Pose {
  time = cue.since_drop
  followed = coast(time, delay, 700) - ease(time, 700, 950)
  Pose { at: ankle - xy(34.0 * wound(time), 0), angle: -24.0 * followed }
}

fn wind(cue: Cue) -> Pose {
  Pose { at: xy(-144, -8), angle: -150.0 * wound(cue.since_drop) }
}
