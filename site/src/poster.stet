// Writes a print as an SVG file that plays one loop over and over, with no script.
// It's plain text, since Html can't fill in an animation's values. Nothing needs escaping, because
// it holds only numbers and this program's own words.
import ./backdrop
import ./design { Design }
import ./figure { Figure, Pose, Shape, number, pair }
import ./inks { Palette }
import ./machine { Machine }
import ./scene

// The viewer fills in the movement between frames.
const frame_time = 25

pub fn svg(design: Design, machine: Machine) -> Text {
  times = List.filled_by(machine.loop_time() / frame_time + 1, frame => frame * frame_time)
  figures = scene.figures(machine, design.crowd, design.seed)
    .map(figure => group(machine, figure, times, design.palette))
  drops = machine.drizzle.drops().map(drop => {
    animated(
      paths(scene.drop_shapes(drop), design.palette),
      times.map(now => scene.drop_pose(machine, drop, now)),
    )
  })

  """
    <svg xmlns="http://www.w3.org/2000/svg" viewBox="{machine.layout.frame.view_box()}"
      stroke-linecap="round" stroke-linejoin="round">
    {figures.join("")}{drops.join("")}{caption(design, machine)}
    </svg>
    """
}

fn group(machine: Machine, figure: Figure, times: [Int], palette: Palette) -> Text {
  cues = times.map(now => scene.cue(machine, figure, now))
  pieces = figure.pieces.map(
    piece => animated(paths(piece.shapes, palette), cues.map(cue => piece.pose(cue)))
  )
  "<g transform='{figure.placement.transform()}'>{pieces.join("")}</g>\n"
}

fn paths(shapes: [Shape], palette: Palette) -> List<Text> {
  var all = List<Text>()
  for shape in shapes {
    (fill, stroke) = (palette.color(shape.fill), palette.color(shape.stroke))
    all.push(
      "<path d='{shape.path}' fill='{fill}' stroke='{stroke}' stroke-width='{shape.width}'/>"
    )
  }

  all
}

// A viewer that can't animate shows the first pose.
fn animated(shapes: List<Text>, poses: [Pose]) -> Text {
  var changes = List<Text>()
  if poses.any(pose => pose != poses[0]) {
    changes = [
      change("translate", poses.map(pose => pair(pose.at)), additive: "replace"),
      change("rotate", unwound(poses.map(pose => pose.angle)).map(number)),
      change("scale", poses.map(pose => number(pose.scale))),
    ]
  }

  "<g transform='{poses[0].transform()}'>{changes.join("")}{shapes.join("")}</g>\n"
}

fn change(kind: Literal, frames: [Text], additive: Literal = "sum") -> Text {
  values = if frames.all(frame => frame == frames[0]) { frames[..2] } else { frames }
  """
    <animateTransform attributeName="transform" type="{kind}" additive="{additive}"
      dur="{(frames.size - 1) * frame_time}ms" repeatCount="indefinite" values="{values.join(";")}"/>
    """
}

// Adds whole turns, so that nothing spins the long way round between two frames.
fn unwound(take angles: List<F64>) -> List<F64> {
  for i in 1..angles.size {
    angles[i] -= 360.0 * ((angles[i] - angles[i - 1]) / 360.0).round()
  }

  angles
}

fn caption(design: Design, machine: Machine) -> Text {
  var lines = List<Text>()
  for line in scene.caption(design, machine) {
    lines.push(
      "<text y='{line.y}' font-size='{line.size}' font-style='{line.style}'>{line.text}</text>"
    )
  }

  """
    <g transform="{backdrop.sheet_placement(machine.layout).transform()}" text-anchor="middle"
      fill="{design.palette.color(:caption)}" font-family="{scene.typeface}">{lines.join("")}</g>
    """
}
