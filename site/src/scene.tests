import ./geometry { Vector }
import ./helpers { each_shape, machine_of }
import ./layout { lay_out }
import ./loop_length { LoopLength }
import ./motion { Track }
import ./print_shape { PrintShape }
import ./station { Kind }
import ./svg_file { numbers, turn_between }

fn with_every_part(
  seed: Int,
  length: LoopLength,
  crowd: Crowd,
  shape: PrintShape = :classic,
) -> Machine {
  Machine(lay_out(Kind.all, seed, shape), length, crowd)
}

// The smallest turn that leaves a figure's spinning piece looking the same.
table symmetry(name: Str, piece: Int) -> F64 {
  "Bucket wheel" or "Screw" | 1      => 45
  "Lift"                    | 1 or 2 => 120
  "Gears"                   | 0      => 60
  "Gears"                   | 1      => 120
  "Pinwheel"                | 0      => 180
  _                         | _      => 360
}

fn read_point(text: Str) -> Vector {
  [x, y] = numbers(text) else panic("not a point")
  xy(x, y)
}

// The corners of a path that's made of straight lines, and the centers of its circles.
fn landmarks(shape: Shape) -> List<Vector> {
  var points = List<Vector>()
  for outline in shape.path[1..].split('M') {
    if outline.cut('a') is (left, some(arcs)) {
      points.push(read_point(left) + xy(arcs.cut(' ').0.to_float() else panic("not a radius"), 0))
    } else {
      points.extend(outline.replace("Z", "").split('L').list().map(read_point))
    }
  }

  points
}

test "a spinning piece is drawn with the symmetry that it needs to loop" {
  var checked = Set<Text>()
  for figure in figures(with_every_part(1, LoopLength.whole(4), :downpour), :downpour, 1) {
    for i, piece in figure.pieces {
      turn = symmetry(figure.name, i)
      if turn == 360.0 { continue }
      checked.add("{figure.name} {i}")
      for points in piece.shapes.map(landmarks) {
        expect points.all(point => points.any(other => other.distance(point.turned(turn)) < 0.03))
      }
    }
  }

  expect checked.size == 7
}

fn looks_the_same(one: Pose, other: Pose, turn: F64) -> Bool {
  turns = (one.angle - other.angle) / turn
  one.at.distance(other.at) < 0.001
    and one.scale == other.scale
    and (turns - turns.round()).abs() < 0.0001
}

test "after one loop, every piece is back, or has a twin in its place" (
  seed: u8,
  length: LoopLength,
  crowd: Crowd,
  now: u32,
  shape: PrintShape,
) {
  machine = with_every_part(seed, length, crowd, shape: shape)
  for figure in figures(machine, crowd, seed) {
    (before, after) = (cue(machine, figure, now), cue(machine, figure, now + length.time()))
    for i, piece in figure.pieces {
      expect figure.pieces.any(twin => {
        looks_the_same(piece.pose(before), twin.pose(after), symmetry(figure.name, i))
          and twin.shapes == piece.shapes
      })
    }
  }
}

// Where a drop is as each of a part's pieces sees it, some time after the part has taken it.
fn seen_by_pieces(machine: Machine, stage: Size, drop: Drop, elapsed: Int) -> List<Vector> {
  figure = part(machine, stage)
  now = machine.drizzle.entry(drop) + machine.stages()[stage].start + elapsed
  offset = drop_pose(machine, drop, now).at - figure.placement.anchor
  figure.pieces.map(piece => {
    pose = piece.pose(cue(machine, figure, now))
    (xy(offset.x * figure.placement.facing, offset.y) - pose.at).turned(-pose.angle)
  })
}

test "every mechanism is drawn where its drop is" (
  seed: u8,
  length: LoopLength,
  crowd: Crowd,
  shape: PrintShape,
) {
  machine = with_every_part(seed, length, crowd, shape: shape)
  for drop in machine.drizzle.drops()[..machine.drizzle.rhythm.size + 1] {
    for elapsed in [0, 250, 499] {
      // It's in the scoop's bowl, and on top of the seesaw's plank.
      expect seen_by_pieces(machine, 1, drop, elapsed)[1].distance(xy(0, 100)) < 0.01
      expect (seen_by_pieces(machine, 2, drop, elapsed)[1].y + 15.0).abs() < 0.01

      // It's in one of the lift's buckets, and one of the wheel's.
      for stage in [0, 3] {
        expect seen_by_pieces(machine, stage, drop, 400 + elapsed).any(at => at.length() < 0.01)
      }

      // The wheel turns with its buckets, so the drop stays at the end of a spoke.
      spoke = seen_by_pieces(machine, 3, drop, 400 + elapsed)[1].angle() / 45.0
      expect (spoke - spoke.round()).abs() < 0.001

      // One of the screw's blades is just behind it.
      expect seen_by_pieces(machine, 4, drop, elapsed).any(at => at.distance(xy(15, 0)) < 0.01)
    }

    // It rides the umbrella's canopy down, and the boot's toe reaches it only as it leaves.
    expect seen_by_pieces(machine, 5, drop, 80)[0].length() < 0.01
    expect seen_by_pieces(machine, 6, drop, 620)[0].distance(xy(50, 6)) < 11.0
    expect seen_by_pieces(machine, 6, drop, 600)[0].distance(xy(50, 6)) > 15.0
  }
}

test "a drop leaves the seesaw at the very end of the plank that's drawn" {
  machine = with_every_part(1, LoopLength.whole(4), :mist)
  plank = part(machine, 2).pieces[1].shapes.first_where(shape => shape.fill == Ink.glass)
    else panic("the seesaw has no plank")
  leaving = seen_by_pieces(machine, 2, Drop { lap: 0, slot: 0 }, 650)[1]
  expect landmarks(plank).any(corner => corner.distance(leaving + xy(0, 10)) < 0.01)
}

// A pulley has to look the same after each beat, so it can only roughly keep pace with its chain.
test "the lift's pulleys turn with the buckets that go round them" (seed: u8, shape: PrintShape) {
  machine = with_every_part(seed, LoopLength.whole(4), :mist, shape: shape)
  for (pulley, from) in [(2, 700), (1, machine.stages()[0].trip.delay - 450)] {
    seen = [from, from + 200, from + 400].map(elapsed => {
      seen_by_pieces(machine, 0, Drop { lap: 0, slot: 0 }, elapsed)[pulley]
    })

    expect seen.all(at => (at.length() - 36.0).abs() < 0.1 and at.distance(seen[0]) < 8.0)
  }
}

fn rail(figure: Figure) -> Track { Track(landmarks(figure.pieces[0].shapes[0])) }

test "a drop that would be early gets a longer rail, or a cup that opens for it" (
  seed: u8,
  length: LoopLength,
  shape: PrintShape,
) {
  machine = with_every_part(seed, length, :downpour, shape: shape)
  for i, stage in machine.stages() {
    route = machine.layout.routes[i]
    straight = Figure { name: "Chute", pieces: [still(route.chute().shapes(0, :warm))] }
    added = rail(chute(machine, i)).length() - rail(straight).length()
    if stage.remedy is :longer_chute(time) {
      expect added > F64(time) * 0.15 - 5.0
    } else {
      expect added == 0.0
    }

    if stage.remedy is not :waiting_cup(_) { continue }
    mug = waiting_cup(machine, i)
    expect machine.position(Drop { lap: 0, slot: 0 }, stage.end - 320)
        .distance(mug.placement.anchor - xy(0, 44))
      < 0.01
    expect [320, 100].map(early => mug.pieces[1].pose(cue(machine, mug, stage.end - early)).angle)
      == [0.0, 100.0]
  }
}

test "a drop rolls on the rail that's drawn" {
  machine = with_every_part(each(1..4), LoopLength.whole(4), :mist, shape: each_shape())
  for i, stage in machine.stages() {
    drawn = rail(chute(machine, i))
    points = List.filled_by(1001, step => drawn.at(F64(step) / 1000.0))
    lands = stage.start + stage.trip.delay + machine.layout.routes[i].flight.duration

    // The last 400 ms of a trip are the bend and the fall.
    for now in lands..stage.end - stage.remedy.cup_time() - 400 by 50 {
      position = machine.position(Drop { lap: 0, slot: 0 }, now)
      expect points.any(point => point.distance(position) < 16.0)
    }
  }
}

test "a cup's flap is shut whenever a drop is resting on it, even one that has queued" {
  var queues = 0
  for seed in 1..4 {
    machine = with_every_part(seed, LoopLength.whole(8), :downpour)
    for i, stage in machine.stages() {
      if stage.remedy is not :waiting_cup(_) { continue }
      if stage.remedy.cup_time() > 1500 { queues += 1 }
      mug = waiting_cup(machine, i)
      for now in stage.end - stage.remedy.cup_time()..stage.end - 310 {
        at = drop_pose(machine, Drop { lap: 0, slot: 0 }, now).at - mug.placement.anchor
        expect at.x.abs() < 0.001 and -84.001 < at.y < -43.999
        if at.y > -44.0001 {
          expect mug.pieces[1].pose(cue(machine, mug, now)).angle < 0.1
        }
      }
    }
  }

  expect queues > 0
}

test "a bucket is level as it takes its drop, and tipped as it lets go" (
  seed: u8,
  length: LoopLength,
  shape: PrintShape,
) {
  machine = with_every_part(seed, length, :mist, shape: shape)
  for stage in [0, 3] {
    (figure, timing) = (part(machine, stage), machine.stages()[stage])
    tilts = [400, timing.trip.delay - 1].map(elapsed => {
      seen = seen_by_pieces(machine, stage, Drop { lap: 0, slot: 0 }, elapsed)
      bucket = seen.find_where(at => at.length() < 0.01) else panic("no bucket has the drop")
      figure.pieces[bucket].pose(cue(machine, figure, timing.start + elapsed)).angle.abs()
    })

    expect tilts[0] == 0.0 and tilts[1] > 70.0
  }
}

test "the picture has every part and chute, and a cup just where a drop waits" (design: Design) {
  machine = machine_of(design)
  drawn = figures(machine, design.crowd, design.seed)
  for i, stage in machine.stages() {
    expect drawn.has(part(machine, i)) and drawn.has(chute(machine, i))
    expect drawn.has(waiting_cup(machine, i)) == (stage.remedy is :waiting_cup(_))
  }
}

test "a thrown drop follows the dotted arc, and comes down tail up" (seed: u8, shape: PrintShape) {
  machine = with_every_part(seed, LoopLength.whole(4), :mist, shape: shape)
  trails = backdrop.scaffolding(machine.layout).pieces[0].shapes[1]
  dots = landmarks(line(trails.path.replace("h0.1", "")))
  drop = Drop { lap: 0, slot: 0 }
  for i, stage in machine.stages() {
    released = stage.start + stage.trip.delay
    for now in released + 60..released + machine.layout.routes[i].flight.duration by 40 {
      expect dots.any(dot => dot.distance(drop_pose(machine, drop, now).at) < 0.01)
    }

    // It falls straight down into the next part, so its tail points straight up.
    expect drop_pose(machine, drop, stage.end - 1).angle.abs() < 0.001
  }
}

test "a drop's tail doesn't flip round between two frames as the wheel starts to lift it" {
  machine = Machine(lay_out([:scoop, :seesaw, :wheel], 5, :classic), LoopLength.whole(4), :shower)
  drop = Drop { lap: 0, slot: 0 }
  expect turn_between(drop_pose(machine, drop, 15_953), drop_pose(machine, drop, 15_970)) < 45.0
}

// One drop's journey covers them all. A screen's frames are 17 ms apart.
test "all round the circuit, a drop's tail trails behind it and swings without a jump" (
  design: Design,
) {
  machine = machine_of(design)
  poses = List.filled_by(machine.drizzle.timetable.circuit_time() + 100, now => {
    drop_pose(machine, Drop { lap: 0, slot: 0 }, now)
  })

  for now in 100..poses.size {
    pose = poses[now]
    expect turn_between(poses[now - 1], pose) < 4.0 and turn_between(poses[now - 17], pose) < 45.0

    // The tail is drawn pointing up, and has to lean away from a drop that's going across.
    steps = [0, 25, 50, 75].map(ago => (poses[now - ago].at - poses[now - ago - 25].at).x)
    tip = xy(0, -18).turned(pose.angle)
    if steps.all(step => step > 2.5) { expect tip.x < -2.0 }
    if steps.all(step => step < -2.5) { expect tip.x > 2.0 }
  }
}

test "two drops that queue in a cup overlap the same way round in every loop" {
  machine = Machine(lay_out([:scoop, :seesaw, :wheel], 5, :classic), LoopLength.whole(8), :downpour)
  mug = waiting_cup(machine, 1)

  // Their heights, from the one that's drawn first to the one that's drawn over it.
  queues = [11_000, 19_000, 27_000].map(now => {
    machine.drizzle.drops()
      .map(drop => mug.placement.anchor - drop_pose(machine, drop, now).at)
      .filter(at => at.x == 0.0 and 40.0 < at.y < 70.0)
      .map(at => at.y.round())
  })

  expect queues[0].sorted_by(height => height.to_int_clamped()) == [44.0, 64.0]
  expect queues == [queues[0], queues[0], queues[0]]
}

// A tail is 18 long, and reaches inside another drop's outline if their middles are under 27 apart.
test "any two drops that overlap are drawn in the same order a loop later" (design: Design) {
  machine = machine_of(design)
  drops = machine.drizzle.drops()
  for now in 0..machine.loop_time() by 50 {
    before = drops.map(drop => machine.position(drop, now))
    after = drops.map(drop => machine.position(drop, now + machine.loop_time()))
    for i, over in before {
      for under in before[..i].filter(at => at.distance(over) < 27.0) {
        order = [under, over].map(at => after.find(at) else panic("no drop has taken its place"))
        expect order[0] < order[1]
      }
    }
  }
}
