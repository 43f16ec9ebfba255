// What stands still behind the machine. It's printed faintly, so that it seems further away.
import ./figure { Figure, Placement, Shape, circle, line, number, pair, still, through, tint }
import ./geometry { Vector, xy }
import ./layout { Layout }
import ./motion { Flight }
import ./print_shape { PrintShape }

// Places the shape's sheet over the print. The sheet's origin is the middle of its top edge.
pub fn sheet_placement(layout: Layout) -> Placement {
  Placement {
    anchor: layout.frame.point(0.5, 0),
    scale: layout.frame.height / layout.shape.sheet_height,
  }
}

// A saved file isn't cropped to its frame, so all of this has to stay on the sheet.
pub fn landscape(layout: Layout) -> Figure {
  shapes =
    [tint(sheet_below(layout.shape, 0), :paper)][..] + sun(layout.shape) + [hills(layout.shape)]

  // The sun is on the other side from the lift.
  placement = Placement { ..sheet_placement(layout), facing: layout.stations[0].facing }
  Figure { name: "Landscape", pieces: [still(shapes)], placement }
}

fn sheet_below(shape: PrintShape, top: F64) -> Text {
  half = number(shape.sheet_width / 2.0)
  "M-{half} {number(top)}H{half}V{number(shape.sheet_height)}H-{half}Z"
}

// The sun and the hills are measured on this shape's sheet, and moved to suit the others.
const measured_on = PrintShape.classic

// A distance across that sheet, stretched to this shape's.
fn across(shape: PrintShape, x: F64) -> F64 { x * shape.sheet_width / measured_on.sheet_width }

fn shorter_side(shape: PrintShape) -> F64 { min(shape.sheet_width, shape.sheet_height) }

fn sun(shape: PrintShape) -> List<Shape> {
  center = xy(across(shape, -130), 430.0 * shape.ground() / measured_on.ground())
  scale = shorter_side(shape) / shorter_side(measured_on)
  [tint(circle(center, 330.0 * scale), :wash)] + List.filled_by(7, stripe => {
    start = center + xy(-350, F64(90 + 36 * stripe)) * scale
    path = "M{pair(start)}H{number(start.x + 700.0 * scale)}"
    line(path, ink: :paper, width: (F64(3 + 3 * stripe) * scale).round_to(2))
  })
}

fn hills(shape: PrintShape) -> Shape {
  skyline = [
    (-600, 830), (-420, 720), (-200, 835), (-20, 770), (150, 840), (400, 700), (600, 800),
  ].map(((x, y)) => pair(xy(across(shape, F64(x)), F64(y) - measured_on.ground() + shape.ground())))
  slopes = skyline[1..].chunks(2).list().map(curve => "Q{curve.join(" ")}").join("")
  foot = "V{number(shape.ground() + 10.0)}H{number(-shape.sheet_width / 2.0)}Z"
  tint("M{skyline[0]}{slopes}{foot}", :hills)
}

// The band that the machine stands on, and that the caption is written in.
pub fn ground(layout: Layout) -> Figure {
  (top, half) = (layout.shape.ground(), number(layout.shape.sheet_width / 2.0))
  shapes = [tint(sheet_below(layout.shape, top), :ground), line("M-{half} {number(top)}H{half}")]
  Figure { name: "Ground", pieces: [still(shapes)], placement: sheet_placement(layout) }
}

pub fn scaffolding(layout: Layout) -> Figure {
  var frames = "", trails = ""
  for station in layout.stations { frames.add(tower(station.base(), layout.ground())) }
  for route in layout.routes {
    for top in [route.chute().head, route.chute().foot().toward(route.chute().head, 0.04)] {
      frames.add(through([top + xy(0, 18), xy(top.x, layout.ground())]))
    }

    trails.add(trail(route.flight))
  }

  shapes = [line(frames, ink: :faint, width: 2.5), line(trails, ink: :water, width: 4)]
  Figure { name: "Scaffolding", pieces: [still(shapes)] }
}

fn tower(top: Vector, ground: F64) -> Text {
  foot = xy(top.x, ground)
  half = xy(20, 0)
  braces = ((ground - top.y) / 40.0).to_int_clamped(1, 1000)
  zigzag = List.filled_by(braces + 1, i => {
    top.toward(foot, F64(i) / F64(braces)) + if i % 2 == 0 { half } else { -half }
  })

  through([top - half, foot - half]) + through([top + half, foot + half]) + through(zigzag)
}

// A dotted line shows each arc, even when there's no drop on it.
fn trail(flight: Flight) -> Text {
  var dots = ""
  for time in 60..flight.duration by 40 { dots.add(through([flight.at(time)]) + "h0.1") }
  dots
}
