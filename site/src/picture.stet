// Draws a scene in SVG. Only the transforms change from one frame to the next.
import ./backdrop
import ./design { Design }
import ./drizzle { Drop }
import ./figure { Cue, Figure, Pose, Shape }
import ./geometry { bounds, origin }
import ./inks { Palette }
import ./machine { Machine }
import ./player
import ./scene
import ./station { Kind, Station }

pub view Picture(design: Design, machine: Machine, figures: [Figure]) {
  live frame = machine.layout.frame
  var is_growing = true

  // Once it has grown, a new cup or cloud shouldn't have to wait for its turn.
  task settle {
    await sleep(1500ms)
    @is_growing = false
  }

  <svg
    class="picture"
    class.growing={@is_growing}
    viewBox={@frame.view_box()}
    role="img"
    aria-label="{design.title()}. {scene.facts(machine, design.seed)}"
  >
    for i, figure in figures key i {
      <Moving machine={machine} figure={figure} palette={design.palette}/>
    }
    <g class="drops">
      for i, drop in machine.drizzle.drops() key i {
        <Droplet machine={machine} drop={drop} palette={design.palette}/>
      }
    </g>
    <PartNumbers machine={machine} palette={design.palette}/>
    <g
      transform={backdrop.sheet_placement(machine.layout).transform()}
      fill={design.palette.color(:caption)}
      font-family={scene.typeface}
      text-anchor="middle"
    >
      for i, line in scene.caption(design, machine) key i {
        <text class={line.name} y={line.y} font-size={line.size} font-style={line.style}>
          {line.text}
        </text>
      }
    </g>
  </svg>
}

view Moving(machine: Machine, figure: Figure, palette: Palette) {
  live cue = scene.cue(machine, figure, player.now)

  // A new machine sprouts in the order that a drop goes round it.
  live turn = 800 * figure.phase / machine.drizzle.timetable.circuit_time()

  <g class="figure" data-name={figure.name} transform={figure.placement.transform()}>
    <g class.sprout={figure.phase > 0} style.animation-delay="{@turn}ms">
      for i, piece in figure.pieces key i {
        <g transform={if piece.motion is some(motion) { motion(@cue).transform() }}>
          <Paths shapes={piece.shapes} palette={palette}/>
        </g>
      }
    </g>
  </g>
}

view Droplet(machine: Machine, drop: Drop, palette: Palette) {
  live shapes = scene.drop_shapes(drop)

  <g class="drop" transform={scene.drop_pose(machine, drop, player.now).transform()}>
    <Paths shapes={@shapes} palette={palette}/>
  </g>
}

// The style sheet shows these while someone is busy with the list of parts or the timetable.
view PartNumbers(machine: Machine, palette: Palette) {
  <g class="numbers">
    for i, part in machine.layout.stations[1..] key i {
      <g
        transform={
          Pose {
            at: part.base(),
            scale: backdrop.sheet_placement(machine.layout).scale,
          }.transform()
        }
      >
        <circle cy="14" r="16" fill={palette.color(:line)}/>
        <text y="21" fill={palette.color(:paper)}>"{i + 1}"</text>
      </g>
    }
  </g>
}

// A part at rest, by itself.
pub view Thumbnail(kind: Kind, palette: Palette) {
  live part = Station(kind, origin, 1)

  at_rest = Cue { now: 200, phase: 0, since_drop: 2000, loop_time: 4000 }

  <svg
    class="thumbnail"
    viewBox={bounds(@part.room()).view_box()}
    aria-hidden="true"
    style.background-color={palette.color(:paper)}
  >
    for i, piece in @part.pieces() key i {
      <g transform={piece.pose(at_rest).transform()}>
        <Paths shapes={piece.shapes} palette={palette}/>
      </g>
    }
  </svg>
}

view Paths(shapes: [Shape], palette: Palette) {
  for i, shape in shapes key i {
    <path
      d={shape.path}
      fill={palette.color(shape.fill)}
      stroke={palette.color(shape.stroke)}
      stroke-width={shape.width}
    />
  }
}
