// What's true of every machine at every moment, however long it has been running.
import ./drizzle { Drizzle, Drop }
import ./film
import ./machine { Machine }
import ./timetable { Place }

// After one loop, each drop's place has been taken by the next one in its slot.
pub proof fn loops_perfectly(drizzle: Drizzle, drop: Drop, heir: Drop, now: Int, later: Int) {
  require drizzle.has(drop) and later == now + drizzle.timetable.loop_time()
  require heir.slot == drop.slot and heir.lap == (drop.lap + 1) % drizzle.timetable.loops
  claim drizzle.has(heir) and drizzle.age(heir, later) == drizzle.age(drop, now)

  // The heir entered one loop later, except that the last lap's entered a whole circuit before
  // that.
  if drop.lap + 1 == drizzle.timetable.loops {
    prove heir.lap == 0
    ignores_periods(now - drizzle.entry(drop), 1, drizzle.timetable.circuit_time())
  }
}

// From each frame of a GIF to the next, every drop moves on by the same time. So it does from the
// last frame to the first, where its part is played by the drop before it in its slot.
pub proof fn a_gif_has_no_seam(drizzle: Drizzle, drop: Drop, stand_in: Drop, frame: Size) {
  spec moments = film.moments(drizzle.timetable.length)
  spec step = if drizzle.timetable.loop_time() % 1000 == 0 { 40 } else { 50 }

  require drizzle.has(drop) and drizzle.has(stand_in) and frame < moments.size
  require stand_in.slot == drop.slot and drop.lap == (stand_in.lap + 1) % drizzle.timetable.loops

  spec moved_on = (drizzle.age(drop, moments[frame]) + step) % drizzle.timetable.circuit_time()
  claim if frame + 1 < moments.size { drizzle.age(drop, moments[frame + 1]) == moved_on }
  claim if frame + 1 == moments.size { drizzle.age(stand_in, moments[0]) == moved_on }

  // The step after the last frame reaches the end of the loop, which looks just like its start.
  loops_perfectly(drizzle, stand_in, drop, 0, drizzle.timetable.loop_time())
}

// A drop never stops, skips or leaves. At the end of the circuit, it's back at the start.
pub proof fn no_drop_is_lost(drizzle: Drizzle, drop: Drop, now: Int, next: Int) {
  require drizzle.has(drop) and next == now + 1
  claim drizzle.age(drop, next) == (drizzle.age(drop, now) + 1) % drizzle.timetable.circuit_time()
}

// Two drops are always a second or more apart, whichever way round the circuit that's measured.
pub proof fn drops_keep_apart(drizzle: Drizzle, one: Drop, other: Drop, now: Int) {
  require drizzle.has(one) and drizzle.has(other) and one != other

  spec gap = (drizzle.age(one, now) - drizzle.age(other, now)).abs()
  claim 1000 <= gap <= drizzle.timetable.circuit_time() - 1000
  claim if drizzle.place(one, now).stage == drizzle.place(other, now).stage {
    (drizzle.place(one, now).elapsed - drizzle.place(other, now).elapsed).abs() >= 1000
  }

  circuit = drizzle.timetable.circuit_time()
  lead = drizzle.entry(other) - drizzle.entry(one)

  // They entered that far apart, and have kept pace since.
  prove 1000 <= lead.abs() <= circuit - 1000
  wraps_at_most_once(now - drizzle.entry(other), lead, circuit)
}

// Once a part has taken a drop, it holds it for the whole of its delay, and then not again until
// the drop has been all the way round.
pub proof fn parts_hold_drops_for_their_delay(
  machine: Machine,
  station: Size,
  drop: Drop,
  taken: Int,
  now: Int,
) {
  require machine.drizzle.has(drop)
  require machine.drizzle.place(drop, taken) == Place { stage: station, elapsed: 0 }
  require taken <= now < taken + machine.drizzle.timetable.circuit_time()
  claim (machine.holder(drop, now) == station)
    == (now - taken < machine.layout.stations[station].mechanism.delay)

  ages_with_the_clock(machine.drizzle, drop, taken, now)
}

// A scoop holds one drop at a time, and so does any other part that passes it on in one stroke.
pub proof fn no_scoop_holds_two_drops(
  machine: Machine,
  station: Size,
  one: Drop,
  other: Drop,
  now: Int,
) {
  require machine.drizzle.has(one) and machine.drizzle.has(other)
  require machine.holder(one, now) == station and machine.holder(other, now) == station
  require machine.layout.stations[station].kind is some(:scoop | :seesaw | :umbrella | :boot)
  claim one == other

  if one != other { drops_keep_apart(machine.drizzle, one, other, now) }
}

// When a drop reaches a part, it's on a beat, and that part's stroke is just starting.
pub proof fn parts_meet_their_drops(drizzle: Drizzle, drop: Drop, now: Int) {
  require drizzle.has(drop) and drizzle.place(drop, now).elapsed == 0
  claim now % 500 == 0
  claim drizzle.time_since(drizzle.timetable.stages[drizzle.place(drop, now).stage].start, now) == 0

  // The drop last left the start a whole number of loops after its slot in the rhythm.
  timetable = drizzle.timetable
  circuits = (now - drizzle.entry(drop)).floor_div(timetable.circuit_time())
  loops = circuits * timetable.loops + drop.lap
  prove now - drizzle.age(drop, now) - drizzle.rhythm[drop.slot] == loops * timetable.loop_time()
}

// When the latest stroke of a part or a cup began, a drop was just reaching it. `phase` is how far
// round the circuit it stands. Buckets and blades have no strokes, and go round even when empty.
pub proof fn every_stroke_has_a_drop(drizzle: Drizzle, phase: Int, began: Int, now: Int) {
  require 0 <= phase < drizzle.timetable.circuit_time()
  require began == now - drizzle.time_since(phase, now)
  require began - drizzle.timetable.circuit_time() >= Int.min_value()
  claim any drop: Drop { drizzle.has(drop) and drizzle.age(drop, began) == phase }

  // That drop entered some whole number of loops after a slot in the rhythm, which gives its lap.
  (loop_time, laps) = (drizzle.timetable.loop_time(), drizzle.timetable.loops)
  slot = drizzle.rhythm.find_where(time => now - began == (now - phase - time).floor_mod(loop_time))
    else return
  loops = (now - phase - drizzle.rhythm[slot]).floor_div(loop_time)
  drop = Drop { lap: loops.floor_mod(laps), slot }
  circuits = loops.floor_div(laps)
  prove began - drizzle.entry(drop) == phase + circuits * drizzle.timetable.circuit_time()
  ignores_periods(phase, circuits, drizzle.timetable.circuit_time())
  prove drizzle.has(drop) and drizzle.age(drop, began) == phase
}

// A stroke keeps pace with the drop that set it off, for a full second before another can begin.
pub proof fn no_stroke_is_cut_short(drizzle: Drizzle, drop: Drop, began: Int, now: Int) {
  require drizzle.has(drop) and began <= now < began + 1000
  claim drizzle.time_since(drizzle.age(drop, began), now) == now - began

  // The last drop from any other slot passed earlier, by the gap between the two slots.
  (loop_time, own) = (drizzle.timetable.loop_time(), drizzle.rhythm[drop.slot])
  phase = drizzle.age(drop, began)
  prove every time in drizzle.rhythm {
    (now - phase - time).floor_mod(loop_time)
      == now - began + own - time + if time > own { loop_time } else { 0 }
  }
}

proof fn ages_with_the_clock(drizzle: Drizzle, drop: Drop, then: Int, now: Int) {
  require drizzle.has(drop) and then <= now < then + drizzle.timetable.circuit_time()

  spec unwrapped = drizzle.age(drop, then) + now - then
  claim drizzle.age(drop, now) == unwrapped
    or drizzle.age(drop, now) == unwrapped - drizzle.timetable.circuit_time()
}

proof fn ignores_periods(time: Int, count: Int, period: Int) {
  require period > 0
  claim (time + count * period).floor_mod(period) == time.floor_mod(period)
}

proof fn wraps_at_most_once(time: Int, step: Int, period: Int) {
  require step.abs() < period

  spec moved = ((time + step).floor_mod(period) - time.floor_mod(period)).abs()
  claim moved == step.abs() or moved == period - step.abs()
}
