// A waiting cup hangs in the fall above a part. Drops queue in it, and a flap lets each one go at
// the right time. Heights are measured up from the part's inlet.
import ./figure { Cue, Piece, Pose, rod, solid, still }
import ./geometry { xy }
import ./motion { coast, drop_radius, ease, ramp }

const floor_height = 44.0

// How long a drop takes to fall from the cup's floor to the part.
pub const drip_time = 310

// This long after one drop is let go, the next has sunk to the floor, so the flap has to be shut.
const settle_time = 380

// How high the cup holds a drop that's due at the part in `time_left`. `leads` says how far in
// front of it the next drops are, since it rests on any that haven't gone yet.
pub fn height(time_left: Int, leads: [Int]) -> F64 {
  if time_left < drip_time {
    return floor_height * (1.0 - ramp(-time_left, -drip_time, 0).powi(2))
  }

  var total = floor_height
  for lead in leads {
    gone_for = lead + drip_time - time_left
    total += 2.0 * drop_radius * (1.0 - ease(gone_for, 80, settle_time))
  }

  total
}

expect height(0, [1000, 2000]) == 0.0
expect [500, 1500, 2400].map(time_left => height(time_left, [1000, 2000])) == [44.0, 64.0, 84.0]

pub fn pieces() -> List<Piece> {
  mug = rod("M16 -80C38 -82 38 -48 15 -50", :warm, width: 3)
    + [solid("M-19 -92H19L14 -32H-14Z", :glass), solid("M-19 -92H19L18 -83H-18Z", :warm)]
  [still(mug), Piece { shapes: rod("M0 0H30", :warm, width: 2), motion: flap }]
}

// The flap is cued by the drop that it lets go.
fn flap(cue: Cue) -> Pose {
  opened = coast(cue.since_drop, 0, 150) - ease(cue.since_drop, 260, settle_time)
  Pose { at: xy(-15, -31), angle: 100.0 * opened }
}
