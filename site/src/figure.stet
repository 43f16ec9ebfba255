// Drawings as plain values, so that tests can read them and they can be shown in more than one way.
import ./geometry { Vector, arc, origin, polar }
import ./inks { Ink }

pub data Shape { path: Text, fill: Ink? = none, stroke: Ink? = none, width: F64 = 3.0 }

// A shape in one ink, with an outline.
pub fn solid(path: Str, ink: Ink) -> Shape { Shape { path, fill: ink, stroke: :line } }

pub fn tint(path: Str, ink: Ink) -> Shape { Shape { path, fill: ink } }

pub fn line(path: Str, ink: Ink = :line, width: F64 = 3.0) -> Shape {
  Shape { path, stroke: ink, width }
}

// A thick line with an outline.
pub fn rod(path: Str, ink: Ink, width: F64 = 5.0) -> List<Shape> {
  [line(path, width: width + 6.0), line(path, ink: ink, width: width)]
}

pub fn rivet(center: Vector) -> Shape { solid(circle(center, 5), :glass) }

// Adding 0 turns a rounded -0 into 0.
pub fn number(value: F64) -> Text { "{value.round_to(2) + 0.0}" }
pub fn pair(point: Vector) -> Text { "{number(point.x)} {number(point.y)}" }

pub fn through(points: [Vector]) -> Text { "M" + points.map(pair).join("L") }

pub fn circle(center: Vector, radius: F64) -> Text {
  half = "a{number(radius)} {number(radius)} 0 1 0"
  across = number(2.0 * radius.round_to(2))
  "M{pair(center - polar(radius, 0))}{half} {across} 0{half} -{across} 0Z"
}

pub fn spokes(count: Int, from: F64, to: F64) -> Text {
  around(count, angle => through([polar(from, angle), polar(to, angle)]))
}

// Repeats a path at even angles round the origin.
pub fn around(count: Int, path_at: fn(F64) -> Text) -> Text {
  List.filled_by(count, i => path_at(360.0 * F64(i) / F64(count))).join("")
}

pub fn wedge(radius: F64, from: F64, to: F64) -> Text {
  through([origin] + arc(origin, radius, from, to)) + "Z"
}

// Every cog's teeth are the same size, so any two mesh when their radii touch.
pub fn cog_radius(teeth: Int) -> F64 { F64(teeth) * 2.75 }

// A cog with one tooth pointing right.
pub fn cog(teeth: Int) -> Text {
  (radius, step) = (cog_radius(teeth), 360.0 / F64(teeth))
  var outline = List<Vector>()
  for tooth in 0..teeth {
    for (offset, height) in [(-0.3, -4.5), (-0.15, 3.5), (0.15, 3.5), (0.3, -4.5)] {
      outline.push(polar(radius + height, step * (F64(tooth) + offset)))
    }
  }

  through(outline) + "Z"
}

pub data Pose { at: Vector = origin, angle: F64 = 0.0, scale: F64 = 1.0 }

// Whole turns are left out. A wheel's angle grows for ever, and a browser would round a large one
// so coarsely that the wheel jerked.
pub fn Pose.transform(self) -> Text {
  "translate({pair(@at)}) rotate({number(@angle.floor_mod(360))}) scale({number(@scale)})"
}

// What a moving piece is told. `since_drop` is the time since a drop last got to its figure.
pub data Cue { now: Int, phase: Int, since_drop: Int, loop_time: Int }

// Shapes that move as one.
pub data Piece { shapes: List<Shape>, motion: (fn(Cue) -> Pose)? }

pub fn still(take shapes: List<Shape>) -> Piece { Piece { shapes, motion: none } }

pub fn Piece.pose(self, cue: Cue) -> Pose {
  if @motion is some(motion) { motion(cue) } else { Pose {} }
}

// Where a drawing's origin goes in the picture, and how large it is. A `facing` of -1 mirrors it.
pub data Placement { anchor: Vector = origin, facing: F64 = 1.0, scale: F64 = 1.0 }

pub fn Placement.transform(self) -> Text {
  "translate({pair(@anchor)}) scale({(@facing * @scale).round_to(4)} {@scale.round_to(4)})"
}

// Pieces that are put in the picture together. `phase` is the age of a drop when it gets to them.
pub data Figure {
  name: Text,
  pieces: List<Piece>,
  phase: Int = 0,
  placement: Placement = Placement {},
}
