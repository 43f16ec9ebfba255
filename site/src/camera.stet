// Paints any moment of a machine on a canvas that's never shown, at the size of its GIF.
import browser
import ./backdrop
import ./blends
import ./design { Design }
import ./figure { Figure, Placement, Pose, Shape }
import ./machine { Machine }
import ./scene

pub type Camera {
  pen: OffscreenCanvasRenderingContext2D,
  design: Design,
  machine: Machine,
  figures: List<Figure>,
}

// There's none if the browser won't give a canvas.
pub fn aimed_at(take design: Design, take machine: Machine) -> Camera? {
  (width, height, frame) = (design.shape.gif_width, design.shape.gif_height, machine.layout.frame)

  // Otherwise a browser may switch painters partway through, and they smooth edges differently.
  pen = try OffscreenCanvas(width, height).get_context("2d", will_read_frequently: true)
  pen.line_cap = :round
  pen.line_join = :round
  pen.text_align = :center

  // Otherwise letters are fitted to the screen's pixels, and the file depends on the screen.
  pen.text_rendering = :geometric_precision
  pen.scale(F64(width) / frame.width, F64(height) / frame.height)
  pen.translate(-frame.left, -frame.top)
  figures = scene.figures(machine, design.crowd, design.seed)
  Camera { pen, design, machine, figures }
}

// Gives four bytes for each pixel, or none if the browser doesn't give back what was painted.
pub fn Camera.shoot(self, now: Int) -> List<u8>? {
  frame = @machine.layout.frame
  @pen.clear_rect(frame.left, frame.top, frame.width, frame.height)
  for figure in @figures {
    cue = scene.cue(@machine, figure, now)
    @within(figure.placement, () => {
      for piece in figure.pieces { @paint(piece.shapes, piece.pose(cue)) }
    })
  }

  for drop in @machine.drizzle.drops() {
    @paint(scene.drop_shapes(drop), scene.drop_pose(@machine, drop, now))
  }

  @within(backdrop.sheet_placement(@machine.layout), () => @write_caption())
  (width, height) = (Int(@design.shape.gif_width), Int(@design.shape.gif_height))
  painted = @pen.get_image_data(0, 0, width, height).data.list()

  // A canvas that's been lost reads as blank, and one that's kept private as white or as noise.
  in_the_band = (height - 5) * width + 5
  if blends.is_about(painted, in_the_band, @design.palette, :ground) { painted } else { none }
}

fn Camera.within(self, placement: Placement, draw: fn()) {
  @pen.save()
  @pen.translate(placement.anchor.x, placement.anchor.y)
  @pen.scale(placement.facing * placement.scale, placement.scale)
  draw()
  @pen.restore()
}

fn Camera.paint(self, shapes: [Shape], pose: Pose) {
  @pen.save()
  @pen.translate(pose.at.x, pose.at.y)
  @pen.rotate(pose.angle.to_radians())
  @pen.scale(pose.scale, pose.scale)
  for shape in shapes {
    path = Path2D(shape.path)
    if shape.fill is not none {
      @pen.fill_style = @design.palette.color(shape.fill)
      @pen.fill(path, :nonzero)
    }

    if shape.stroke is not none {
      @pen.stroke_style = @design.palette.color(shape.stroke)
      @pen.line_width = shape.width
      @pen.stroke(path)
    }
  }

  @pen.restore()
}

fn Camera.write_caption(self) {
  @pen.fill_style = @design.palette.color(:caption)
  for line in scene.caption(@design, @machine) {
    @pen.font = "{line.style} {line.size}px {scene.typeface}"
    @pen.fill_text(line.text, 0, line.y)
  }
}
