// Where everything stands. A layout depends only on the parts and a seed, and not on the timing.
import random
import ./branch { Branch }
import ./geometry { Disc, Frame, bounds, disc }
import ./parts/lift
import ./plot { Plot }
import ./route { Route }
import ./station { Kind, Station }

pub const fewest_parts = 3
pub const most_parts = 12

// Every print is this many times as wide as it's tall.
const print_shape = 1.2

// The lift is the first station. Each station has a route to the next, and the last one's goes back
// to the lift.
pub data Layout { stations: List<Station>, routes: List<Route>, room: List<Disc>, frame: Frame }

// The machine stands on this line, and the caption goes below it.
pub fn Layout.ground(self) -> F64 { @frame.top + @frame.height * 0.91 }

// Grows circuits on wider and wider plots until three have borne some, and keeps the circuit that
// fills its print best.
pub fn lay_out(kinds: [Kind], seed: Int) -> Layout {
  require fewest_parts <= kinds.size <= most_parts

  var rng = random.new(seed)
  side = plot.either_way(edit rng)
  var grown = List<Branch>(), harvests = 0
  for attempt in 0..40 {
    width = F64(680 + 110 * kinds.size) * (1.0 + 0.17 * F64(attempt))
    circuits = Plot { width, side }.grow(kinds, edit rng)
    if not circuits.is_empty() { harvests += 1 }
    grown.append(circuits)
    if harvests == 3 { break }
  }

  framed(grown.min_by(emptiness) else panic("these parts don't fit on any plot"))
}

fn framed(circuit: Branch) -> Layout {
  stations = circuit.legs.map(leg => leg.station)
  room = room_of(circuit)
  Layout {
    stations: stations[stations.size - 1..] + stations[..stations.size - 1],
    routes: circuit.legs.map(leg => leg.route),
    frame: frame_round(room),
    room,
  }
}

fn room_of(circuit: Branch) -> List<Disc> {
  station = circuit.newest()
  x = station.facing * (lift.near_edge + lift.far_edge) / 2.0
  steps = (station.inlet.y / 80.0).to_int_clamped(1, 1000)
  column =
    List.filled_by(steps + 1, i => disc(x, (station.inlet.y + 60.0) * F64(i) / F64(steps), 66))
  circuit.legs.flat_map(leg => leg.on_the_way + leg.at_the_part) + column
}

fn frame_round(room: [Disc]) -> Frame {
  used = bounds(room)
  height = max(used.height / 0.85, used.width / 0.94 / print_shape)
  width = height * print_shape
  sky = (height * 0.85 - used.height) * 0.6 + height * 0.05
  Frame { left: used.left - (width - used.width) / 2.0, top: used.top - sky, width, height }
}

// This grows with the size of the print, and with how far its corners and middle are from any part.
fn emptiness(circuit: Branch) -> Int {
  frame = frame_round(room_of(circuit))
  var total = 0.0
  for cell in 0..16 {
    point = frame.point(F64(cell % 4 + 1) / 5.0, F64(cell / 4 + 1) / 5.0)
    var gap = frame.width
    for leg in circuit.legs { gap = min(gap, leg.station.inlet.distance(point)) }
    total += gap
  }

  (frame.width + total / 6.0).to_int_clamped()
}
