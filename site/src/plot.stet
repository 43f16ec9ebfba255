// One attempt to grow a circuit on a plot of ground. It starts at the top of the lift, adds one
// route and one part at a time, and backs up when it has boxed itself in.
import random { Rng }
import ./chute { bend_radius }
import ./geometry { Disc, Vector, any_touch, xy }
import ./motion { Flight, gravity, thrown }
import ./parts/lift
import ./route { Route, fall_height }
import ./station { Kind, Station }

const shortest_chute = 180.0

// The lift's inlet is at an x of 0, and the plot stretches away from it in the direction `side`.
pub type Plot {
  width: F64,
  side: F64,
  pub readonly stations: List<Station>,
  pub readonly routes: List<Route> = [],
  // The last discs are the fall into the newest part, and then that part itself.
  pub readonly room: List<Disc> = [],
  steps_left: Int,
}

data Offshoot { route: Route, station: Station, cost: F64 }

// Returns none if this attempt ran into too many dead ends.
pub fn grow(kinds: [Kind], width: F64, side: F64, edit rng: Rng) -> Plot? {
  // The lift's height isn't known until the end, but its outlet doesn't depend on that.
  var plot = Plot {
    width,
    side,
    stations: [Station.lift(xy(0, 300), -side)],
    steps_left: 3 * kinds.size,
  }

  if plot.extend(kinds, edit rng) { plot } else { none }
}

fn Plot.extend(edit self, kinds: [Kind], edit rng: Rng) -> Bool {
  kind = kinds.first() else return @close(edit rng)
  if @steps_left == 0 { return false }
  @steps_left -= 1

  var offshoots = List.filled_by(36, _ => @propose(kind, edit rng))
  offshoots.sort_with((one, other) => one.cost < other.cost)
  var tries_left = 2
  for offshoot in offshoots {
    if not @fits(offshoot.route, offshoot.station) { continue }
    room_before = @room.size
    @add_route(offshoot.route)
    @room.extend(offshoot.station.room())
    @stations.push(offshoot.station)
    if @extend(kinds[1..], edit rng) { return true }

    _ = @stations.pop()
    _ = @routes.pop()
    @room.truncate(room_before)
    tries_left -= 1
    if tries_left == 0 { break }
  }

  false
}

// Runs a last chute back to the lift, and makes the lift tall enough to meet it.
fn Plot.close(edit self, edit rng: Rng) -> Bool {
  for attempt in 0..12 {
    flight = @throw(attempt * 50)
    route = route_to(flight, 0, edit rng)
    if flight.to.x.abs() < shortest_chute or route.inlet.y < 200.0 { continue }
    station = Station.lift(route.inlet, -@side)
    if @fits(route, station) {
      @add_route(route)
      @stations[0] = station
      return true
    }
  }

  false
}

fn Plot.newest(self) -> read Station { @stations[@stations.size - 1] }

// A flight from the newest part, which lands a while after the top of its arc.
fn Plot.throw(self, extra_time: Int) -> Flight {
  (from, velocity) = (@newest().outlet(), @newest().launch())
  rising = (-1000.0 * velocity.y / gravity).to_int_clamped(0, 1000)
  duration = rising + 260 + extra_time
  Flight { from, to: thrown(from, velocity, duration), duration }
}

fn route_to(flight: Flight, x: F64, edit rng: Rng) -> Route {
  slope = 0.09 + 0.08 * rng.float()
  descent = (x - flight.to.x).abs() * slope + bend_radius + fall_height
  Route { flight, inlet: xy(x, flight.to.y + descent) }
}

// A good offshoot loses little height, and keeps away from the parts that are already there.
fn Plot.propose(self, kind: Kind, edit rng: Rng) -> Offshoot {
  flight = @throw(rng.below(450))
  span = shortest_chute + rng.float() * @width * 0.16
  route = route_to(flight, flight.to.x + span * either_way(edit rng), edit rng)
  var elbow_room = 420.0
  for station in @stations[1..] {
    elbow_room = min(elbow_room, station.inlet.distance(route.inlet))
  }

  cost = route.inlet.y - 0.4 * elbow_room + 120.0 * rng.float()
  Offshoot { route, station: Station(kind, route.inlet, either_way(edit rng)), cost }
}

pub fn either_way(edit rng: Rng) -> F64 {
  if rng.chance(0.5) { 1.0 } else { -1.0 }
}

// Pieces are allowed to touch only where one hands a drop to the next.
fn Plot.fits(self, route: Route, station: Station) -> Bool {
  (chute, body, fall) = (route.chute().room(), station.room(), [route.fall_room()])
  solid = chute + body + fall
  if not solid.all(disc => @encloses(disc) or station.kind is none and disc.center.x.abs() < 80.0) {
    return false
  }

  flight = route.flight_room()
  midair = flight.filter(disc => disc.center.distance(route.flight.to) > 56.0)
  older = @room[..@room.size - @newest().mechanism.room.size - min(@routes.size, 1)]
  not (any_touch(body, chute)
    or any_touch(midair, solid)
    or any_touch(solid, @room)
    or any_touch(flight, older))
}

fn Plot.encloses(self, disc: Disc) -> Bool {
  disc.radius - lift.near_edge <= disc.center.x * @side <= @width - disc.radius
}

fn Plot.add_route(edit self, route: Route) {
  @routes.push(route)
  @room.extend(route.flight_room() + route.chute().room() + [route.fall_room()])
}
