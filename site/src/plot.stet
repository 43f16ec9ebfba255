// Grows circuits on a plot of ground. They start at the top of the lift and gain one route and one
// part at a time. At each step only the most promising few are kept, which is a beam search.
import random { Rng }
import ./branch { Branch }
import ./chute { bend_radius }
import ./geometry { Disc, xy }
import ./motion { Flight }
import ./parts/lift
import ./route { Route, fall_height }
import ./station { Kind, Station }

const shortest_chute = 175.0
const branches_kept = 14
const offshoots_per_branch = 80

// The lift's inlet is at an x of 0, and the plot stretches away from it in the direction `side`.
// No chute is gentler than `slope`. `spread` is the height that it's worth losing to get one unit
// further from the lift.
pub data Plot { width: F64, side: F64, slope: F64, spread: F64 }

// A way that a branch might go on, which hasn't been checked yet.
data Offshoot { branch: Size, route: Route, facing: F64, cost: F64 }

// Returns closed circuits. There are none if every branch has boxed itself in.
pub fn Plot.grow(self, kinds: [Kind], edit rng: Rng) -> List<Branch> {
  // The lift's height isn't known until the end, but its outlet doesn't depend on that.
  var branches: List<Branch> = [Branch(Station.lift(xy(0, 300), -@side))]
  for kind in kinds { branches = @extend(branches, kind, edit rng) }
  branches.filter_map(open => @close(open))
}

fn Plot.extend(self, branches: [Branch], kind: Kind, edit rng: Rng) -> List<Branch> {
  var offshoots = List<Offshoot>()
  for i, parent in branches {
    for _ in 0..offshoots_per_branch { offshoots.push(@propose(i, parent, edit rng)) }
  }

  offshoots.sort_with((one, other) => one.cost < other.cost)

  // Keeping one branch for each patch of ground stops them all from going down the same dead end.
  var kept = List<Branch>(), patches = Set<(Int, Int, Bool)>()
  for offshoot in offshoots {
    landing = Disc { center: offshoot.route.flight.to, radius: 24 }
    if patches.has(offshoot.patch()) or not @encloses(landing) { continue }
    station = Station(kind, offshoot.route.inlet, offshoot.facing)
    if not @has_room_for(station) { continue }
    kept.push(branches[offshoot.branch].joined(offshoot.route, station) else continue)
    patches.add(offshoot.patch())
    if kept.size == branches_kept { break }
  }

  kept
}

fn Offshoot.patch(self) -> (Int, Int, Bool) {
  cell = @route.inlet / 110.0
  (cell.x.to_int_clamped(), cell.y.to_int_clamped(), @facing > 0.0)
}

// A good offshoot loses little height, and spreads across the plot. A little luck makes each seed's
// machine different.
fn Plot.propose(self, index: Size, parent: Branch, edit rng: Rng) -> Offshoot {
  flight = parent.newest().throw(rng.below(520))
  span = shortest_chute + rng.float().powi(2) * @width * 0.2
  route = route_to(flight, flight.to.x + span * either_way(edit rng), @slope + 0.06 * rng.float())
  facing = either_way(edit rng)

  // A part that faces back will have to throw its drop under its own chute.
  turning = if facing == route.chute().heading() { 0.0 } else { 30.0 }
  reach = max(parent.reach(), route.inlet.x.abs())
  cost = route.inlet.y + turning - @spread * reach + 60.0 * rng.float()
  Offshoot { branch: index, route, facing, cost }
}

// Links rely on a seed's numbers. Stet promises to keep those of `below` and `float` from one
// release to the next, but not those of `chance`.
pub fn either_way(edit rng: Rng) -> F64 {
  if rng.float() < 0.5 { 1.0 } else { -1.0 }
}

fn route_to(flight: Flight, x: F64, slope: F64) -> Route {
  descent = (x - flight.to.x).abs() * slope + bend_radius + fall_height
  Route { flight, inlet: xy(x, flight.to.y + descent) }
}

// The part has to be on the plot, and so does its shortest throw.
fn Plot.has_room_for(self, station: Station) -> Bool {
  ends = [station.inlet, station.throw(0).to].map(center => Disc { center, radius: 40 })
  (station.room() + ends).all(disc => @encloses(disc))
}

fn Plot.encloses(self, disc: Disc) -> Bool {
  disc.radius - lift.near_edge <= disc.center.x * @side <= @width - disc.radius
}

// Runs a last chute back to the lift, and makes the lift tall enough to meet it.
fn Plot.close(self, open: Branch) -> Branch? {
  for extra_time in 0..600 by 75 {
    flight = open.newest().throw(extra_time)
    route = route_to(flight, 0, @slope)
    if flight.to.x * @side < shortest_chute or route.inlet.y < 200.0 { continue }
    if open.joined(route, Station.lift(route.inlet, -@side)) is some(closed) { return closed }
  }

  none
}
