// One loop on its way to being a GIF.
import ./blends { Matcher }
import ./gif { FrameTime, Gif }
import ./inks { Palette }
import ./loop_length { LoopLength }
import ./print_shape { PrintShape }

// The frames have to be alike and fill the loop, and 40 ms doesn't go into an odd half second.
fn frame_time(length: LoopLength) -> FrameTime {
  if length.is_whole() { 40 } else { 50 }
}

// The moments that a GIF shows. The loop's end is left out, since it looks just like its start.
pub fn moments(length: LoopLength) -> List<Int> {
  spec step = if length.time() % 1000 == 0 { 40 } else { 50 }
  claim result.size * step == length.time()
  claim every i, moment in result { moment == step * i }

  List.filled_by(length.time() / frame_time(length), frame => frame * frame_time(length))
}

pub type Film { matcher: Matcher, gif: Gif }

// The colors are chosen to suit `sample`, which is any one of the painted frames.
pub fn Film.new(shape: PrintShape, palette: Palette, length: LoopLength, sample: [u8]) -> Film {
  colors = blends.colors_for(palette, sample)
  gif = Gif(shape.gif_width, shape.gif_height, frame_time(length), colors)
  Film { gif, matcher: Matcher(colors) }
}

pub fn Film.add_frame(edit self, painted: [u8]) { @gif.add_frame(@matcher.pixels(painted)) }
pub fn Film.file(self) -> List<u8> { @gif.file() }
