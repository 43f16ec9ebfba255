// The drops that go round a timetable, and where each of them is at any moment.
import ./loop_length { LoopLength }
import ./timetable { Place, Timetable, beat }

// No drop follows another more closely than this, which gives a part time to get ready again.
pub const spacing = 1000

// The fullest loop has a drop for each of its whole seconds, and a crowd is so many quarters of
// that. A half second that's left over has no room for another.
pub table Crowd | label: Str | quarters: Int {
  mist          | "Mist"     | 1
  drizzle       | "Drizzle"  | 2
  shower        | "Shower"   | 3
  downpour      | "Downpour" | 4
}

pub fn Crowd.drops_per_loop(self, length: LoopLength) -> Int {
  (length.whole_seconds() * @quarters).ceil_div(4)
}

// A drop first enters the circuit during loop number `lap`, at its slot in the rhythm.
pub data Drop { lap: Size, slot: Size }

// The rhythm has the times within a loop at which the first part takes a drop.
pub type Drizzle { pub readonly timetable: Timetable, pub readonly rhythm: List<Int> }
  claim @rhythm.size >= 1 and is_well_spaced(@rhythm, @timetable.loop_time())

spec fn is_well_spaced(rhythm: [Int], loop_time: Int) -> Bool {
  (every time in rhythm { 0 <= time <= loop_time - spacing and time % beat == 0 })
    and every later in 0..rhythm.size {
      every earlier in 0..later { rhythm[earlier] + spacing <= rhythm[later] }
    }
}

pub fn Drizzle.new(take timetable: Timetable, crowd: Crowd) -> Drizzle {
  claim result.timetable == timetable
  claim result.rhythm.size == crowd.drops_per_loop(timetable.length)

  length = timetable.length
  Drizzle { timetable, rhythm: spread(crowd.drops_per_loop(length), length) }
}

// Spreads drops over a loop as evenly as the beats allow.
fn spread(count: Int, length: LoopLength) -> List<Int> {
  proved require 1 <= count <= length.whole_seconds()
  claim result.size == count and is_well_spaced(result, length.time())

  List.filled_by(count, slot => slot * length.beats / count * beat)
}

pub fn Drizzle.has(self, drop: Drop) -> Bool {
  drop.lap < @timetable.loops and drop.slot < @rhythm.size
}

pub fn Drizzle.drops(self) -> List<Drop> {
  claim result.size == @timetable.loops * @rhythm.size
  claim every drop: Drop {
    result.count(it => it == drop) == if @has(drop) { 1 } else { 0 }
  }

  // They're drawn in this order. A loop later each place has a drop from the same slot, so if the
  // order goes by slot, the same one of two that overlap is on top.
  claim every later in 0..result.size {
    every earlier in 0..later { result[earlier].slot <= result[later].slot }
  }

  var drops = List<Drop>()
  for slot in 0..@rhythm.size {
    for lap in 0..@timetable.loops {
      invariant drops.size == slot * @timetable.loops + lap and @lists_up_to(drops, lap, slot)

      drops.push(Drop { lap, slot })
    }
  }

  drops
}

spec fn Drizzle.lists_up_to(self, drops: [Drop], lap: Int, slot: Int) -> Bool {
  every drop: Drop {
    is_listed = @has(drop) and (drop.slot < slot or drop.slot == slot and drop.lap < lap)
    drops.count(it => it == drop) == if is_listed { 1 } else { 0 }
  }
}

pub fn Drizzle.entry(self, drop: Drop) -> Int {
  drop.lap * @timetable.loop_time() + @rhythm[drop.slot]
}

// How far round the circuit a drop is. The machine has always been running, so `now` may be
// negative.
pub fn Drizzle.age(self, drop: Drop, now: Int) -> Int {
  require @has(drop)
  claim 0 <= result < @timetable.circuit_time()

  (now - @entry(drop)).floor_mod(@timetable.circuit_time())
}

pub fn Drizzle.place(self, drop: Drop, now: Int) -> Place {
  require @has(drop)

  @timetable.place_at(@age(drop, now))
}

// How long it is since any drop was at this age. That gives a mechanism its phase.
pub fn Drizzle.time_since(self, age: Int, now: Int) -> Int {
  claim 0 <= result < @timetable.loop_time()
  claim every time in @rhythm {
    result <= (now - age - time).floor_mod(@timetable.loop_time())
  }

  claim any time in @rhythm {
    result == (now - age - time).floor_mod(@timetable.loop_time())
  }

  var latest = @timetable.loop_time() - 1
  for slot, time in @rhythm {
    invariant if slot == 0 {
      latest == @timetable.loop_time() - 1
    } else {
      any earlier in @rhythm[..slot] {
        latest == (now - age - earlier).floor_mod(@timetable.loop_time())
      }
    }

    latest = min(latest, (now - age - time).floor_mod(@timetable.loop_time()))
  }

  latest
}
