// Where everything stands. A layout depends only on the parts and a seed, and not on the timing.
import random
import ./geometry { Disc, disc, xy }
import ./parts/lift
import ./plot { Plot }
import ./route { Route }
import ./station { Kind, Station }

pub const fewest_parts = 3
pub const most_parts = 12

// Every print is this many times as wide as it's tall.
pub const print_shape = 1.2

pub data Frame { left: F64, top: F64, width: F64, height: F64 }

pub fn Frame.view_box(self) -> Text {
  [@left, @top, @width, @height].map(n => n.to_fixed(1)).join(" ")
}

// The machine stands on this line, and the caption goes below it.
pub fn Frame.ground(self) -> F64 { @top + @height * 0.91 }

// The lift is the first station. Each station has a route to the next, and the last one's goes back
// to the lift.
pub data Layout { stations: List<Station>, routes: List<Route>, room: List<Disc>, frame: Frame }

// Grows the circuit several times, on plots that close in on it, and keeps the one that fills its
// print best.
pub fn lay_out(kinds: [Kind], seed: Int) -> Layout {
  require fewest_parts <= kinds.size <= most_parts

  var rng = random.new(seed)
  side = plot.either_way(edit rng)
  var best = first_layout(kinds, side, edit rng)
  for _ in 0..16 {
    width = best.frame.width * (0.8 + 0.14 * rng.float()) - lift.far_edge
    layout = framed(plot.grow(kinds, width, side, edit rng) else continue)
    if layout.emptiness() < best.emptiness() { best = layout }
  }

  best
}

// On a wide enough plot, a circuit can simply run outward and come back underneath.
fn first_layout(kinds: [Kind], side: F64, edit rng: random.Rng) -> Layout {
  for attempt in 0..200 {
    width = F64(700 + 90 * kinds.size + 20 * attempt)
    if plot.grow(kinds, width, side, edit rng) is some(grown) { return framed(grown) }
  }

  panic("these parts don't fit on any plot")
}

fn framed(grown: Plot) -> Layout {
  room = grown.room + lift_column(grown.stations[0])
  used = bounds(room)
  height = max(used.height / 0.82, used.width / 0.92 / print_shape)
  width = height * print_shape
  left = used.left - (width - used.width) / 2.0
  top = used.top + used.height - height * 0.87
  Layout {
    stations: grown.stations,
    routes: grown.routes,
    room,
    frame: Frame { left, top, width, height },
  }
}

fn lift_column(station: Station) -> List<Disc> {
  x = station.facing * (lift.near_edge + lift.far_edge) / 2.0
  List.filled_by(21, i => disc(x, (station.inlet.y + 90.0) * F64(i) / 20.0 - 40.0, 62))
}

pub fn bounds(room: [Disc]) -> Frame {
  var left = F64.max_value(), top = F64.max_value()
  var right = F64.min_value(), bottom = F64.min_value()
  for one in room {
    (left, right) = (min(left, one.center.x - one.radius), max(right, one.center.x + one.radius))
    (top, bottom) = (min(top, one.center.y - one.radius), max(bottom, one.center.y + one.radius))
  }

  Frame { left, top, width: right - left, height: bottom - top }
}

// This grows with the size of the print, and with the size of the gaps in it.
fn Layout.emptiness(self) -> F64 {
  var total = 0.0
  for cell in 0..30 {
    x = @frame.left + @frame.width * (F64(cell % 6) + 1.0) / 7.0
    y = @frame.top + @frame.height * (F64(cell / 6) + 0.8) / 6.0
    var gap = @frame.width
    for one in @room { gap = min(gap, one.center.distance(xy(x, y))) }
    total += gap
  }

  @frame.width + total / 4.0
}
