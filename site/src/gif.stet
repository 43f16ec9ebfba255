// Writes a GIF that repeats for ever. Each frame holds only the pixels that differ from the frame
// before, which keeps the file small.
import ./lzw { Symbol, pixel_bits, symbol_count }

// In milliseconds. A GIF counts in hundredths of a second.
pub type FrameTime = u16 where it % 10 == 0

pub data Color { red: u8, green: u8, blue: u8 }

// A pixel is a position in the file's table of colors, which has one for each symbol. The last
// means that the pixel stays as it was, so it can't be a color.
const unchanged: Symbol = symbol_count - 1
pub const most_colors = symbol_count - 1
pub type Pixel = u8 where it < most_colors
pub type Colors = List<Color> where 1 <= it.size <= most_colors

// The high bits say that one table of 24-bit colors serves every frame, and the low ones its size.
const table_flags: u8 = 0xf0 | (pixel_bits - 1)

// `shown` is what a viewer shows after the frames so far.
pub type Gif { width: u16, height: u16, frame_time: FrameTime, shown: List<u8>, bytes: List<u8> }

pub fn Gif.new(width: u16, height: u16, frame_time: FrameTime, colors: Colors) -> Gif {
  var bytes = concat(["GIF89a"])
  bytes.put_le16(width)
  bytes.put_le16(height)

  // The table's first color is the background, and pixels are square.
  bytes.extend([table_flags, 0, 0])
  for color in colors { bytes.extend([color.red, color.green, color.blue]) }
  bytes.grow_by(3 * (symbol_count - colors.size), 0)

  // A count of 0 repeats means for ever.
  bytes.extend([0x21, 0xff, 11])
  bytes.extend("NETSCAPE2.0")
  bytes.extend([3, 1, 0, 0, 0])
  Gif { width, height, frame_time, shown: List.filled(Int(width) * height, u8(unchanged)), bytes }
}

// The pixels go row by row, from the top left.
pub fn Gif.add_frame(edit self, take pixels: List<Pixel>) {
  require pixels.size == @shown.size

  // The frame stays on show under the next, and lets the last show through where it's unchanged.
  @bytes.extend([0x21, 0xf9, 4, 0b101])
  @bytes.put_le16(@frame_time / 10)
  @bytes.extend([unchanged, 0])

  // It covers the whole picture.
  @bytes.extend([0x2c, 0, 0, 0, 0])
  @bytes.put_le16(@width)
  @bytes.put_le16(@height)
  @bytes.extend([0, pixel_bits])
  for block in lzw.compress(changes(@shown, pixels)).chunks(255) {
    @bytes.push(u8(block.size))
    @bytes.extend(block)
  }

  @bytes.push(0)
  @shown = pixels
}

pub fn Gif.file(self) -> List<u8> { @bytes + [0x3b] }

fn changes(before: [u8], after: [Pixel]) -> List<Symbol> {
  require before.size == after.size

  // Laid over the frame before, these give the new frame exactly, and repaint nothing needlessly.
  claim result.size == after.size
  claim every i in 0..after.size {
    after[i] == if result[i] == unchanged { before[i] } else { result[i] }
  }

  claim every i in 0..after.size { (result[i] == unchanged) == (before[i] == after[i]) }

  var changed: List<Symbol> = List.filled(after.size, unchanged)
  for i, pixel in after {
    if pixel != before[i] { changed[i] = pixel }
  }

  changed
}
