// One loop on its way to being a GIF.
import ./blends { Matcher }
import ./gif { Gif }
import ./inks { Palette }
import ./print_shape { PrintShape }
import ./timetable { LoopSeconds }

const frame_time = 40

// The moments that a GIF shows. The loop's end is left out, since it looks just like its start.
pub fn moments(loop_seconds: LoopSeconds) -> List<Int> {
  claim result.size * 40 == loop_seconds * 1000
  claim every i, moment in result { moment == 40 * i }

  List.filled_by(loop_seconds * 1000 / frame_time, frame => frame * frame_time)
}

pub type Film { matcher: Matcher, gif: Gif }

// The colors are chosen to suit `sample`, which is any one of the painted frames.
pub fn Film.new(shape: PrintShape, palette: Palette, sample: [u8]) -> Film {
  colors = blends.colors_for(palette, sample)
  Film { gif: Gif(shape.gif_width, shape.gif_height, frame_time, colors), matcher: Matcher(colors) }
}

pub fn Film.add_frame(edit self, painted: [u8]) { @gif.add_frame(@matcher.pixels(painted)) }
pub fn Film.file(self) -> List<u8> { @gif.file() }
