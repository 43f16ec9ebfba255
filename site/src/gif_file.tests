// Reads a GIF back, and plays it as a viewer would. It shares no code with gif.stet or lzw.stet,
// and panics at anything that's malformed, or that viewers might play in different ways.

// `pixels` is all that's on show, as positions in the table of colors.
pub data Still { duration: Int, pixels: List<u8> }

pub data Movie {
  width: Int,
  height: Int,
  colors: List<Text>,
  repeats_for_ever: Bool,
  frames: List<Still>,
}

// A color is written as in CSS.
pub fn Movie.color_at(self, frame: Int, x: Int, y: Int) -> Text {
  @colors[@frames[frame].pixels[y * @width + x]]
}

type Reader { bytes: [u8], at: Int = 0 }

fn Reader.next(edit self, count: Int) -> List<u8> {
  @at += count
  @bytes[@at - count..@at]
}

fn Reader.byte(edit self) -> Int { @next(1)[0] }
fn Reader.word(edit self) -> Int { @next(2).load_le16(0) }

fn Reader.blocks(edit self) -> List<u8> {
  var all = List<u8>()
  loop {
    size = @byte()
    if size == 0 { return all }
    all.append(@next(size))
  }
}

pub fn play(file: [u8]) -> Movie {
  var reader = Reader { bytes: file }
  if reader.next(6) != "GIF89a".bytes { panic("the file isn't a GIF") }
  (width, height) = (reader.word(), reader.word())
  flags = reader.next(3)[0]
  if flags < 0x80 { panic("there's no table of colors") }
  colors = reader.next(3 * (2 << Int(flags & 7)))
    .chunks(3)
    .list()
    .map(rgb => { "#" + rgb.map(level => Int(level).hex(2)).join("") })

  var movie = Movie { width, height, colors, repeats_for_ever: false, frames: [] }
  var shown = List<u8>()
  while reader.byte() == 0x21 {
    (label, body) = (reader.byte(), reader.blocks())
    if label == 0xff {
      movie.repeats_for_ever = body == concat(["NETSCAPE2.0", [1, 0, 0]])
      continue
    }

    if label != 0xf9 or body.size != 4 or body[0] != 0b101 {
      panic("a frame isn't laid over the last")
    }

    if reader.byte() != 0x2c { panic("a delay has no picture") }
    place = [
      reader.word(), reader.word(), reader.word(), reader.word(), reader.byte(), reader.byte(),
    ]
    if place != [0, 0, width, height, 0, 6] { panic("a frame doesn't simply cover the picture") }
    pixels = decompress(reader.blocks())
    if pixels.size != width * height { panic("a frame has the wrong number of pixels") }
    if shown.is_empty() {
      if pixels.has(body[3]) { panic("the last frame would show through the first") }
      shown = pixels
    } else {
      for i, pixel in pixels {
        if pixel != body[3] { shown[i] = pixel }
      }
    }

    movie.frames.push(Still { duration: 10 * Int(body.load_le16(1)), pixels: shown })
  }

  if reader.at != file.size or file[file.size - 1] != 0x3b { panic("the file ends badly") }
  movie
}

pub fn decompress(bytes: [u8]) -> List<u8> {
  singles = List.filled_by(66, code => List.filled(1, u8.wrap(code)))
  var runs = List<List<u8>>(), last = List<u8>(), pixels = List<u8>()
  var at = 0, bits = 7
  loop {
    var code = 0
    for bit in 0..bits {
      code += Int((bytes[(at + bit) / 8] >> ((at + bit) % 8)) & 1) << bit
    }

    at += bits
    if code == 65 { break }
    if code == 64 {
      (runs, last, bits) = (copy singles, [], 7)
      continue
    }

    if code > runs.size { panic("a code hasn't been given out") }
    run = if code < runs.size { copy runs[code] } else { last + [last[0]] }
    if not last.is_empty() and runs.size < 4096 { runs.push(last + [run[0]]) }
    if runs.size == 1 << bits and bits < 12 { bits += 1 }
    pixels.extend(run)
    last = run
  }

  if at.ceil_div(8) != bytes.size { panic("there's more after the end code") }
  pixels
}
