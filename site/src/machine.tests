import ./design { Handful }
import ./layout { lay_out }
import ./print_shape { PrintShape }
import ./station { Kind }

// Each drop repeats the one before it in its slot, so one loop of them all covers every journey.
fn runs_smoothly(machine: Machine) {
  drops = machine.drizzle.drops()
  var before = drops.map(drop => machine.position(drop, 0))
  for now in 10..=machine.loop_time() by 10 {
    after = drops.map(drop => machine.position(drop, now))
    for i, position in after {
      expect position.distance(before[i]) < 11.0
      expect after[..i].all(other => other.distance(position) > 19.0)
    }

    before = after
  }
}

test "no drop jumps, or runs into another" (
  kinds: Handful,
  seed: u16,
  length: LoopLength,
  crowd: Crowd,
  shape: PrintShape,
) {
  runs_smoothly(Machine(lay_out(kinds, seed, shape), length, crowd))
}

test "two drops don't meet where a looped chute crosses itself" {
  runs_smoothly(
    Machine(lay_out(List.filled(6, Kind.scoop), 0, :classic), LoopLength.whole(3), :shower)
  )
}

test "a drop is at a part's inlet when it's taken, and at its outlet after the delay" (
  kinds: Handful,
  length: LoopLength,
  shape: PrintShape,
) {
  machine = Machine(lay_out(kinds, 1, shape), length, :downpour)
  drop = Drop { lap: 0, slot: 0 }
  for i, station in machine.layout.stations {
    (taken, delay) = (machine.stages()[i].start, station.mechanism.delay)
    expect machine.position(drop, taken).distance(station.inlet) < 0.001
    expect machine.position(drop, taken + delay).distance(station.outlet()) < 0.3
    expect [-1, 0, delay - 1, delay].map(time => machine.holder(drop, taken + time))
      == [none, i, i, none]
  }
}
