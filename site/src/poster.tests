import ./helpers { machine_of }
import ./loop_length { LoopLength }
import ./svg_file { Element, is_same_pose, read_pose, turn_between }

expect unwound([350.0, 10.0, 355.0, -20.0]) == [350.0, 370.0, 355.0, 340.0]

test "in the file, each drop ends the loop where another began it" {
  chosen = Design { length: LoopLength.whole(3) }
  built = machine_of(chosen)
  text = svg(chosen, built)
  expect text.split_text("dur=\"").list()[1..].all(rest => rest.starts_with("3000ms"))

  // The drops are drawn last.
  moves = text.split_text("type=\"translate\"").list()
  var starts = List<Text>(), ends = List<Text>()
  for move in moves[moves.size - built.drizzle.drops().size..] {
    values = move.cut_text("values=\"").1 else panic("a move has no values")
    frames = values.cut('"').0.split(';').list()
    expect frames.size == 121
    starts.push(frames[0])
    ends.push(frames[120])
  }

  expect starts != ends and starts.sorted() == ends.sorted()
}

// `poses` has the page's pose for every 5 ms of a loop.
fn plays_like(group: Element, poses: [Pose]) {
  expect is_same_pose(read_pose(group.attribute("transform")), poses[0])
  for i, played in group.poses(List.filled_by(poses.size, step => step * 5)) {
    if i % 5 == 0 { expect is_same_pose(played, poses[i]) }

    // Between frames a viewer cuts corners, but by less than half a drop's radius.
    if played.scale == 0.0 and poses[i].scale == 0.0 { continue }
    expect played.at.distance(poses[i].at) < 5.0 and turn_between(played, poses[i]) < 15.0
  }
}

test "every piece and drop in the file keeps step with the machine, all through the loop" (
  design: Design,
) {
  machine = machine_of(design)
  (figures, drops) = (scene.figures(machine, design.crowd, design.seed), machine.drizzle.drops())
  times = List.filled_by(design.length.time() / 5, step => step * 5)

  // The last group is the caption.
  groups = svg_file.parse(svg(design, machine)).children
  expect groups.size == figures.size + drops.size + 1
  for i, figure in figures {
    expect groups[i].children.size == figure.pieces.size
    cues = times.map(now => scene.cue(machine, figure, now))
    for j, piece in figure.pieces {
      plays_like(groups[i].children[j], cues.map(cue => piece.pose(cue)))
    }
  }

  for i, drop in drops {
    plays_like(groups[figures.size + i], times.map(now => scene.drop_pose(machine, drop, now)))
  }
}
