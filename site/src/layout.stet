// Where everything stands. A layout depends only on the parts, a seed and the print's shape, and
// not on the timing.
import random
import ./branch { Branch }
import ./geometry { Disc, Frame, bounds, disc }
import ./parts/lift
import ./plot { Plot }
import ./print_shape { PrintShape }
import ./route { Route }
import ./station { Kind, Station }

pub const fewest_parts = 3
pub const most_parts = 12

// The lift is the first station. Each station has a route to the next, and the last one's goes back
// to the lift.
pub data Layout {
  stations: List<Station>,
  routes: List<Route>,
  room: List<Disc>,
  frame: Frame,
  shape: PrintShape,
}

// The machine stands on this line, and the caption goes below it.
pub fn Layout.ground(self) -> F64 {
  @frame.top + @frame.height * (@shape.ground() / @shape.sheet_height)
}

// Grows circuits on wider and wider plots until three have borne some, and keeps the circuit that
// fills its print best. If none of those suits the shape, it waits for up to two harvests more.
pub fn lay_out(kinds: [Kind], seed: Int, shape: PrintShape) -> Layout {
  require fewest_parts <= kinds.size <= most_parts

  var rng = random.new(seed)
  side = plot.either_way(edit rng)
  var grown = List<Branch>(), harvests = 0
  for attempt in 0..40 {
    circuits = plot_for(shape, kinds.size, attempt, side).grow(kinds, edit rng)
    if not circuits.is_empty() { harvests += 1 }
    grown.append(circuits)
    if harvests == 5 or harvests >= 3 and grown.any(circuit => suits(circuit, shape)) { break }
  }

  best = grown.min_by(circuit => (not suits(circuit, shape), emptiness(circuit, shape)))
    else panic("these parts don't fit on any plot")
  framed(best, shape)
}

// A circuit comes out tall on a narrow, steep plot, and wide on a broad one that draws it outward.
fn plot_for(shape: PrintShape, parts: Size, attempt: Int, side: F64) -> Plot {
  (width, slope, spread) = match shape {
    :classic => (680 + 110 * parts, 0.08, 0.25)
    :square => (620 + 90 * parts, 0.08, 0.25)
    :tall => (520 + 50 * parts, 0.15, 0.25)
    :wide => (800 + 200 * parts, 0.08, 0.4)
  }

  Plot { width: F64(width) * (1.0 + 0.17 * F64(attempt)), side, slope, spread }
}

// A machine should span two thirds of its print each way. Its room is a little larger than it is.
fn suits(circuit: Branch, shape: PrintShape) -> Bool {
  if not shape.has_fitting_rules() { return true }
  room = room_of(circuit)
  (used, frame) = (bounds(room), frame_round(room, shape))
  above_ground = frame.height * shape.ground() / shape.sheet_height
  used.width >= 0.75 * frame.width and used.height >= 0.75 * above_ground
}

fn framed(circuit: Branch, shape: PrintShape) -> Layout {
  stations = circuit.legs.map(leg => leg.station)
  room = room_of(circuit)
  Layout {
    stations: stations[stations.size - 1..] + stations[..stations.size - 1],
    routes: circuit.legs.map(leg => leg.route),
    frame: frame_round(room, shape),
    room,
    shape,
  }
}

fn room_of(circuit: Branch) -> List<Disc> {
  station = circuit.newest()
  x = station.facing * (lift.near_edge + lift.far_edge) / 2.0
  steps = (station.inlet.y / 80.0).to_int_clamped(1, 1000)
  column =
    List.filled_by(steps + 1, i => disc(x, (station.inlet.y + 60.0) * F64(i) / F64(steps), 66))
  circuit.legs.flat_map(leg => leg.on_the_way + leg.at_the_part) + column
}

// The machine leaves at least 50 of the sheet's units above it, and 10 between it and the ground.
fn frame_round(room: [Disc], shape: PrintShape) -> Frame {
  used = bounds(room)
  usable = (shape.ground() - 60.0) / shape.sheet_height
  height = max(used.height / usable, used.width / 0.94 / shape.ratio())
  width = height * shape.ratio()
  sky = (height * usable - used.height) * 0.6 + height * (50.0 / shape.sheet_height)
  Frame { left: used.left - (width - used.width) / 2.0, top: used.top - sky, width, height }
}

// This grows with the size of the print, and with how far its corners and middle are from any part.
fn emptiness(circuit: Branch, shape: PrintShape) -> Int {
  frame = frame_round(room_of(circuit), shape)
  var total = 0.0
  for cell in 0..16 {
    point = frame.point(F64(cell % 4 + 1) / 5.0, F64(cell / 4 + 1) / 5.0)
    var gap = frame.width
    for leg in circuit.legs { gap = min(gap, leg.station.inlet.distance(point)) }
    total += gap
  }

  (frame.width + total / 6.0).to_int_clamped()
}
