// A circuit that's partly grown. It only accepts a new piece that touches nothing else.
import ./geometry { Disc, Frame, any_touch, bounds }
import ./route { Route }
import ./station { Station }

// A route and the part that it leads to. The room is split at the end of the chute.
pub data Leg {
  route: Route,
  station: Station,
  on_the_way: List<Disc>,
  at_the_part: List<Disc>,
  box: Frame,
}

// Branches share the legs that they have in common.
pub type Branch { root: Frozen<Station>, pub readonly legs: List<Frozen<Leg>> }

pub fn Branch.new(take root: Station) -> Branch { Branch { root: Frozen.of(root), legs: [] } }

pub fn Branch.newest(self) -> read Station {
  if @legs.is_empty() { @root } else { @legs[@legs.size - 1].station }
}

// How far it has got from the lift.
pub fn Branch.reach(self) -> F64 {
  var furthest = 0.0
  for leg in @legs { furthest = max(furthest, leg.station.inlet.x.abs()) }
  furthest
}

// Pieces may touch only where one hands a drop to the next.
pub fn Branch.joined(self, route: Route, take station: Station) -> Branch? {
  (chute, body) = (route.chute().room(), station.room())
  if any_touch(body, chute) { return none }

  flight = route.flight_room()
  at_the_part = body + [route.fall_room()]
  solid = chute + at_the_part
  midair = flight.filter(disc => disc.center.distance(route.flight.to) > 56.0)
  if any_touch(midair, solid) { return none }

  whole = flight + solid
  box = bounds(whole)
  for i, leg in reverse @legs {
    if not box.overlaps(leg.box) { continue }
    is_thrower = i == @legs.size - 1
    if any_touch(if is_thrower { solid } else { whole }, leg.at_the_part) { return none }
    if any_touch(whole, leg.on_the_way) { return none }
  }

  added = Leg { route, station, on_the_way: flight + chute, at_the_part, box }
  Branch { root: @root, legs: @legs + [Frozen.of(added)] }
}
