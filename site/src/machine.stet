// A layout and its timing together, which say where each drop is in the picture.
import ./cup
import ./drizzle { Crowd, Drizzle, Drop }
import ./geometry { Vector, xy }
import ./layout { Layout }
import ./loop_length { LoopLength }
import ./motion { Track, ramp }
import ./route { fall_time }
import ./timetable { Stage, Timetable, Trip }

// Each station has a stage of the timetable, and a chute that's as long as that stage asks.
pub type Machine {
  pub readonly layout: Layout,
  pub readonly drizzle: Drizzle,
  pub readonly chutes: List<Track>,
}
  // The timing never changes a part's delay.
  claim @drizzle.timetable.stages.size == @layout.stations.size
  claim every i in 0..@layout.stations.size {
    @drizzle.timetable.stages[i].trip.delay == @layout.stations[i].mechanism.delay
  }
  // A trip is timed by its own route: the arc, the straight chute and the fall.
  claim @layout.routes.size >= @layout.stations.size
  claim every i, stage in @drizzle.timetable.stages {
    route = @layout.routes[i]
    stage.trip.travel == route.flight.duration + route.chute().direct_time() + route.fall().duration
  }
  // Each chute is its route's, lengthened for as long as the timetable asks.
  claim @chutes.size == @layout.stations.size
  claim every i, stage in @drizzle.timetable.stages {
    identical(@chutes[i], @layout.routes[i].chute().track(stage.remedy.chute_time()))
  }

pub fn Machine.new(take layout: Layout, length: LoopLength, crowd: Crowd) -> Machine {
  claim identical(result.layout, layout)
  claim result.drizzle.rhythm.size == crowd.drops_per_loop(length)
  claim result.loop_time() == length.beats * 500
  claim result.drizzle.timetable.circuit_time() % (length.beats * 500) == 0

  trips = List.filled_by(layout.stations.size, i => {
    Trip { delay: layout.stations[i].mechanism.delay, travel: layout.routes[i].direct_time() }
  })

  timed = Timetable(trips, length)
  chutes = List.filled_by(trips.size, i => {
    layout.routes[i].chute().track(timed.stages[i].remedy.chute_time())
  })

  Machine { layout, drizzle: Drizzle(timed, crowd), chutes }
}

pub fn Machine.stages(self) -> [Stage] { @drizzle.timetable.stages }
pub fn Machine.loop_time(self) -> Int { @drizzle.timetable.loop_time() }

// The number of the station that's holding a drop, or none if the drop is between two.
pub fn Machine.holder(self, drop: Drop, now: Int) -> Size? {
  require @drizzle.has(drop)

  place = @drizzle.place(drop, now)
  if place.elapsed < @stages()[place.stage].trip.delay { place.stage } else { none }
}

pub fn Machine.position(self, drop: Drop, now: Int) -> Vector {
  require @drizzle.has(drop)

  // A drop spends just the time on each piece of its way that its trip was timed by.
  spec here = @drizzle.place(drop, now)
  spec part = @layout.stations[here.stage]
  spec way = @layout.routes[here.stage]
  spec remedy = @stages()[here.stage].remedy
  spec flown = here.elapsed - part.mechanism.delay
  spec rolled = flown - way.flight.duration
  spec fallen = rolled - way.chute().direct_time() - remedy.chute_time()
  claim if flown < 0 { identical(result, part.carry(here.elapsed)) }
  claim if flown >= 0 and rolled < 0 { identical(result, way.flight.at(flown)) }
  claim if rolled >= 0 and fallen < 0 {
    any along: F64 { identical(result, @chutes[here.stage].at(along)) }
  }

  claim if fallen >= 0 and remedy is not :waiting_cup(_) {
    identical(result, way.fall().at(fallen))
  }

  claim if fallen >= 0 { identical(result.x, way.fall().at(fallen).x) }

  place = @drizzle.place(drop, now)
  if @holder(drop, now) is some(station) { return @layout.stations[station].carry(place.elapsed) }

  stage = @stages()[place.stage]
  route = @layout.routes[place.stage]
  lands = stage.trip.delay + route.flight.duration
  if place.elapsed < lands { return route.flight.at(place.elapsed - stage.trip.delay) }

  arrives = stage.end - stage.start
  falls = arrives - stage.remedy.cup_time() - fall_time
  if place.elapsed < falls {
    // It gathers speed as it rolls.
    share = ramp(place.elapsed, lands, falls)
    return @chutes[place.stage].at(share * (0.6 + 0.4 * share))
  }

  falling = route.fall().at(place.elapsed - falls)
  if stage.remedy is not :waiting_cup(_) { return falling }
  resting = route.inlet.y - cup.height(arrives - place.elapsed, @leads(drop, now))
  xy(falling.x, min(falling.y, resting))
}

// How far in front of a drop the next two are. No wait is long enough for a third to matter.
fn Machine.leads(self, drop: Drop, now: Int) -> List<Int> {
  age = @drizzle.age(drop, now)
  first = 1 + @drizzle.time_since(age + 1, now)
  [first, first + 1 + @drizzle.time_since(age + first + 1, now)]
}
