// When each part of a circuit takes its drop. All times are whole milliseconds, so nothing drifts.
import ./loop_length { LoopLength }

// The parts are geared together, and can only take a drop on a beat.
pub const beat = 500

// A drop that's this early gets a cup. A loop of chute that long would bring it back round into
// the drop behind.
pub const shortest_wait = 800

const most_spare_beats = 4

// A part holds a drop for `delay`. The direct way to the next part then takes `travel`.
pub data Trip { delay: Size, travel: Size } where travel > 0

// What's done about a drop that would be early, and how much time that uses up.
pub type Remedy = on_time | longer_chute(Int) | waiting_cup(Int)

pub fn Remedy.time(self) -> Int {
  match self {
    :on_time => 0
    :longer_chute(time) | :waiting_cup(time) => time
  }
}

pub fn Remedy.chute_time(self) -> Int {
  if self is :longer_chute(time) { time } else { 0 }
}

pub fn Remedy.cup_time(self) -> Int {
  if self is :waiting_cup(time) { time } else { 0 }
}

// All of a drop's lost time goes to its chute, or all of it to its cup.
pub proof fn remedies_use_their_time(time: Int) {
  claim Remedy.on_time.chute_time() == 0 and Remedy.on_time.cup_time() == 0
  claim Remedy.longer_chute(time).chute_time() == time and Remedy.longer_chute(time).cup_time() == 0
  claim Remedy.waiting_cup(time).chute_time() == 0 and Remedy.waiting_cup(time).cup_time() == time
  claim every remedy: Remedy { remedy.time() == remedy.chute_time() + remedy.cup_time() }
}

fn remedy_for(early: Int) -> Remedy {
  if early == 0 { return :on_time }
  if early < shortest_wait { :longer_chute(early) } else { :waiting_cup(early) }
}

// A stage runs from when one part takes a drop until the next part does.
pub data Stage { start: Int, end: Int, trip: Trip, remedy: Remedy }

spec fn is_punctual(stage: Stage) -> Bool {
  stage.start + stage.trip.delay + stage.trip.travel + stage.remedy.time() == stage.end
}

// The claims spell out README.md's figures, so that changing a constant can't change them too.
spec fn has_room(remedy: Remedy) -> Bool {
  match remedy {
    :on_time => true
    :longer_chute(time) => 0 < time < 800
    :waiting_cup(time) => 800 <= time < 2500
  }
}

pub type Timetable {
  pub readonly length: LoopLength,
  pub readonly loops: Int,
  pub readonly stages: List<Stage>,
}
  // The stages follow one another with no gaps or overlaps, and take a whole number of loops.
  claim @loops >= 1 and @stages.size >= 1 and @stages[0].start == 0
  claim every i in 1..@stages.size { @stages[i].start == @stages[i - 1].end }
  claim every later in 0..@stages.size {
    every earlier in 0..later { @stages[earlier].end <= @stages[later].start }
  }
  claim @stages[@stages.size - 1].end == @loops * @length.beats * 500
  // A drop reaches each part just as that part takes it, which is on a beat.
  claim every stage in @stages { is_punctual(stage) and stage.start % 500 == 0 }
  claim every stage in @stages { has_room(stage.remedy) }

// It takes four stages to use up the most time that can be left over in the last loop.
pub fn Timetable.new(trips: [Trip], length: LoopLength) -> Timetable {
  require trips.size >= 4
  claim result.length == length and result.stages.size == trips.size
  claim every i in 0..trips.size { result.stages[i].trip == trips[i] }

  // One loop fewer wouldn't be enough.
  claim (result.loops - 1) * length.beats * 500 < trips.sum(beats_needed) * beat

  loop_beats = length.beats
  needed = trips.sum(beats_needed)
  loops = needed.ceil_div(loop_beats)
  var spare = loops * loop_beats - needed
  var stages = List<Stage>(), start = 0
  for index, trip in trips {
    // The stages that are left can always use up the spare beats.
    invariant 0 <= spare <= most_spare_beats * (trips.size - index)
    invariant start
      == (trips[..index].sum(beats_needed) + loops * loop_beats - needed - spare) * beat
    invariant if index == 0 {
      start == 0
    } else {
      stages[0].start == 0 and stages[index - 1].end == start
    }

    share = share_of(spare, trips.size - index)
    end = start + (beats_needed(trip) + share) * beat
    remedy = remedy_for(end - start - trip.delay - trip.travel)
    stages.push(Stage { start, end, trip, remedy })
    spare -= share
    start = end
  }

  Timetable { length, loops, stages }
}

fn beats_needed(trip: Trip) -> Int { (trip.delay + trip.travel).ceil_div(beat) }

// Even shares would seldom be long enough for a cup, so every third stage takes a larger one.
fn share_of(spare: Int, stages_left: Int) -> Int {
  proved require stages_left >= 1 and 0 <= spare <= most_spare_beats * stages_left
  claim 0 <= result <= most_spare_beats
  claim 0 <= spare - result <= most_spare_beats * (stages_left - 1)

  wanted = if stages_left % 3 == 0 { 3 } else { stages_left % 3 - 1 }
  max(min(wanted, spare), spare - most_spare_beats * (stages_left - 1))
}

pub fn Timetable.loop_time(self) -> Int { @length.time() }

// How long a drop takes to go all the way round.
pub fn Timetable.circuit_time(self) -> Int {
  claim result == @stages[@stages.size - 1].end

  @loops * @loop_time()
}

// A point of the circuit, as a stage and the time since that began.
pub data Place { stage: Size, elapsed: Int }

// Where a drop is, `age` after the first part took it.
pub fn Timetable.place_at(self, age: Int) -> Place {
  require 0 <= age < @circuit_time()
  claim never panics
  claim terminates
  claim result.stage < @stages.size and result.elapsed >= 0
  claim @stages[result.stage].start + result.elapsed == age and age < @stages[result.stage].end

  var stage = 0
  while @stages[stage].end <= age { stage += 1 }
  Place { stage, elapsed: age - @stages[stage].start }
}
