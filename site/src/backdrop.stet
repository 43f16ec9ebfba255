// What stands still behind the machine. It's printed faintly, so that it seems further away.
import ./figure { Figure, Shape, circle, line, still, through, tint }
import ./geometry { Vector, xy }
import ./layout { Layout }
import ./motion { Flight }

// The landscape is drawn on a sheet of 1200 by 1000, whatever the size of the machine.
pub fn sheet(layout: Layout) -> Figure {
  Figure {
    name: "Landscape",
    pieces: [],
    anchor: layout.frame.point(0.5, 0),
    scale: layout.frame.height / 1000.0,
  }
}

pub fn landscape(layout: Layout) -> Figure {
  var shapes: List<Shape> = [
    tint("M-600 0H600V1000H-600Z", :paper),
    tint(circle(xy(-130, 430), 330), :wash),
  ]
  for stripe in 0..7 {
    shapes.push(line("M-480 {520 + 36 * stripe}H220", ink: :paper, width: F64(3 + 3 * stripe)))
  }

  shapes.push(tint("M-600 830Q-420 720 -200 835Q-20 770 150 840Q400 700 600 800V920H-600Z", :hills))

  // The sun is on the other side from the lift.
  Figure { ..sheet(layout), pieces: [still(shapes)], facing: layout.stations[0].facing }
}

pub fn ground(layout: Layout) -> Figure {
  shapes = [tint("M-600 910H600V1000H-600Z", :ground), line("M-600 910H600")]
  Figure { ..sheet(layout), pieces: [still(shapes)] }
}

pub fn scaffolding(layout: Layout) -> Figure {
  var frames = "", trails = ""
  for station in layout.stations { frames.add(tower(station.base(), layout.ground())) }
  for route in layout.routes {
    for top in [route.chute().head, route.chute().foot().toward(route.chute().head, 0.04)] {
      frames.add(through([top + xy(0, 18), xy(top.x, layout.ground())]))
    }

    trails.add(trail(route.flight))
  }

  shapes = [line(frames, ink: :faint, width: 2.5), line(trails, ink: :water, width: 4)]
  Figure { name: "Scaffolding", pieces: [still(shapes)] }
}

fn tower(top: Vector, ground: F64) -> Text {
  foot = xy(top.x, ground)
  half = xy(20, 0)
  braces = ((ground - top.y) / 40.0).to_int_clamped(1, 1000)
  zigzag = List.filled_by(braces + 1, i => {
    top.toward(foot, F64(i) / F64(braces)) + if i % 2 == 0 { half } else { -half }
  })

  through([top - half, foot - half]) + through([top + half, foot + half]) + through(zigzag)
}

// A dotted line shows each arc, even when there's no drop on it.
fn trail(flight: Flight) -> Text {
  var dots = ""
  for time in 60..flight.duration by 40 { dots.add(through([flight.at(time)]) + "h0.1") }
  dots
}
