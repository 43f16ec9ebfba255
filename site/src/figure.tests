// What's true of every moving piece, whichever figure it belongs to.
import ./drizzle { Crowd }
import ./geometry { xy }
import ./helpers { each_length }
import ./layout { lay_out }
import ./loop_length { LoopLength }
import ./machine { Machine }
import ./cup
import ./scene
import ./station { Kind, Station }
import ./svg_file { is_same_pose, read_pose }

// No point of a piece is further than this from the point that it turns about.
table reach(name: Str, piece: Int) -> F64 {
  "Boot"        | 2 => 31
  "Waiting cup" | _ => 34
  _             | _ => 120
}

// The furthest that any point of a piece is seen to go. A screw's blade goes back down unseen.
fn movement(from: Pose, to: Pose, radius: F64) -> F64 {
  if from.scale == 0.0 and to.scale == 0.0 { return 0.0 }
  from.at.distance(to.at)
    + radius * ((to.angle - from.angle).to_radians().abs() + (to.scale - from.scale).abs())
}

// The cues are a millisecond apart. A piece jumps if it's faster than the boot's kick, or if one of
// its steps stands out from those on either side, even by a hair.
fn never_jumps(figure: Figure, cues: [Cue]) {
  for i, piece in figure.pieces {
    if piece.motion is none { continue }
    (poses, radius) = (cues.map(cue => piece.pose(cue)), reach(figure.name, i))
    steps = List.filled_by(poses.size - 1, at => movement(poses[at], poses[at + 1], radius))
    var jumps = List<Text>()
    for at in 1..steps.size - 1 {
      is_smooth = steps[at] < 1.7 and steps[at] < max(steps[at - 1], steps[at + 1]) + 0.05
      if not is_smooth { jumps.push("{figure.name}, piece {i}, at {cues[at].now} ms") }
    }

    expect jumps == []
  }
}

// Drops come a whole number of beats apart, from one second to the longest loop. These cues run
// from just before one drop until just after the next.
fn each_stroke() -> List<Cue> {
  gap = each(2..=16) * 500
  List.filled_by(gap + 10, step => {
    Cue { now: step - 5, phase: 0, since_drop: (step - 5).floor_mod(gap), loop_time: 8000 }
  })
}

test "no piece of a part jumps, at any spacing of drops" {
  kind = Kind.all[each(0..Kind.all.size)]
  never_jumps(Figure { name: kind.label, pieces: Station(kind, origin, 1).pieces() }, each_stroke())
}

test "nor does a cup's flap" {
  never_jumps(Figure { name: "Waiting cup", pieces: cup.pieces() }, each_stroke())
}

test "nor does the shortest lift, or a tall one" {
  lift = Station.lift(xy(0, each(200.0, 1777.0)), 1)
  never_jumps(Figure { name: "Lift", pieces: lift.pieces() }, each_stroke())
}

test "nothing in a whole picture jumps, even as one loop turns into the next" {
  (length, crowd) = (each_length(), Crowd.all[each(0..Crowd.all.size)])
  seed = length.whole_seconds()
  machine = Machine(lay_out(Kind.all, seed, :classic), length, crowd)
  for figure in scene.figures(machine, crowd, seed) {
    never_jumps(figure, List.filled_by(length.time() + 10, now => scene.cue(machine, figure, now)))
  }
}

// Chromium keeps a transform's angle in 32 bits.
test "a browser can still tell each piece's angle after the machine has run for days or years" {
  now = each(1, 7, 3650) * 86_400_000 + 123
  machine = Machine(lay_out(Kind.all, 1, :classic), LoopLength.whole(7), :downpour)
  for figure in scene.figures(machine, :downpour, 1) {
    for piece in figure.pieces {
      pose = piece.pose(scene.cue(machine, figure, now))
      written = read_pose(pose.transform())
      expect is_same_pose(Pose { ..written, angle: F64(F32(written.angle)) }, pose)
    }
  }
}
