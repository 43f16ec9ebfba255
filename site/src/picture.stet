// Draws a scene in SVG. Only the transforms change from one frame to the next.
import ./backdrop
import ./design { Design }
import ./figure { Cue, Figure, Shape }
import ./geometry { bounds, origin }
import ./inks { Palette }
import ./machine { Machine }
import ./player
import ./scene
import ./station { Kind, Station }

pub view Picture(design: Design, machine: Machine, figures: [Figure]) {
  live frame = machine.layout.frame

  <svg
    class="picture"
    viewBox={@frame.view_box()}
    role="img"
    aria-label="{design.title()}. {scene.facts(machine, design.seed)}"
  >
    for i, figure in figures key i {
      <Moving machine={machine} figure={figure} palette={design.palette}/>
    }
    <g class="drops">
      for i, drop in machine.drizzle.drops() key i {
        <g class="drop" transform={scene.drop_pose(machine, drop, player.now).transform()}>
          <Shapes shapes={scene.drop_shapes(drop)} palette={design.palette}/>
        </g>
      }
    </g>
    <g
      transform={backdrop.sheet(machine.layout).transform()}
      fill={design.palette.color(:caption)}
      font-family={scene.typeface}
      text-anchor="middle"
    >
      for line in scene.caption(design, machine) key line.y {
        <text class={line.name} y={line.y} font-size={line.size} font-style={line.style}>
          {line.text}
        </text>
      }
    </g>
  </svg>
}

view Moving(machine: Machine, figure: Figure, palette: Palette) {
  live cue = scene.cue(machine, figure, player.now)

  <g class="figure" data-name={figure.name} transform={figure.transform()}>
    for i, piece in figure.pieces key i {
      <g transform={if piece.motion is some(motion) { motion(@cue).transform() }}>
        <Shapes shapes={piece.shapes} palette={palette}/>
      </g>
    }
  </g>
}

// A part at rest, by itself.
pub view Thumbnail(kind: Kind, palette: Palette) {
  live part = Station(kind, origin, 1)

  at_rest = Cue { now: 200, phase: 0, since_drop: 2000, loop_time: 4000 }

  <svg
    class="thumbnail"
    viewBox={bounds(@part.room()).view_box()}
    aria-hidden="true"
    style.background-color={palette.color(:paper)}
  >
    for i, piece in @part.pieces() key i {
      <g transform={piece.pose(at_rest).transform()}>
        <Shapes shapes={piece.shapes} palette={palette}/>
      </g>
    }
  </svg>
}

view Shapes(shapes: [Shape], palette: Palette) {
  for i, shape in shapes key i {
    <path
      d={shape.path}
      fill={palette.color(shape.fill)}
      stroke={palette.color(shape.stroke)}
      stroke-width={shape.width}
    />
  }
}
