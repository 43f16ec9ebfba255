// Chooses a GIF's colors, and matches painted frames to them. A pixel's match depends on its own
// color alone, with no dithering, so nothing that stands still can flicker.
import codec
import ./gif { Color, Colors, Pixel, most_colors }
import ./inks { Ink, Palette }

fn color_of(palette: Palette, ink: Ink) -> Color {
  levels = codec.from_hex(palette.color(ink)[1..]) else panic("an ink isn't written in hex")
  Color { red: levels[0], green: levels[1], blue: levels[2] }
}

// A painted frame has four bytes for each pixel, which are red, green, blue and opacity. The first
// three are quicker to compare as one number.
fn packed_at(painted: [u8], pixel: Size) -> u32 { painted.load_le32(4 * pixel) & 0xffffff }

fn unpacked(packed: u32) -> Color {
  Color { red: u8.wrap(packed), green: u8.wrap(packed >> 8), blue: u8.wrap(packed >> 16) }
}

// Some browsers change a few pixels a little, so that a canvas can't identify the device.
pub fn is_about(painted: [u8], pixel: Size, palette: Palette, ink: Ink) -> Bool {
  distance(unpacked(packed_at(painted, pixel)), color_of(palette, ink)) < 50
}

// A color that's been painted, and how far it is from the nearest that's been chosen.
data Candidate { color: Color, pixels: Int, gap: Int }

// The inks themselves, for flat areas, and then the blends that a frame's edges need most.
pub fn colors_for(palette: Palette, painted: [u8]) -> Colors {
  claim every ink: Ink { result.has(color_of(palette, ink)) }

  var counts = Map<u32, Int>()
  for i in 0..painted.size / 4 { counts.get_or_insert(packed_at(painted, i), 0) += 1 }

  var colors: Colors = Ink.all.map(ink => color_of(palette, ink))
  var candidates = counts.map((packed, pixels) => {
    color = unpacked(packed)
    Candidate { color, pixels, gap: distance(colors[nearest(colors, color)], color) }
  })

  while colors.size < most_colors {
    neediest = copy candidates.max_by(it => it.pixels * it.gap) else break
    if neediest.gap == 0 { break }
    colors.push(neediest.color)
    for edit it in candidates { it.gap = min(it.gap, distance(neediest.color, it.color)) }
  }

  colors
}

// This is the square of the distance.
fn distance(one: Color, other: Color) -> Int {
  red = Int(one.red) - other.red
  green = Int(one.green) - other.green
  blue = Int(one.blue) - other.blue
  red * red + green * green + blue * blue
}

fn nearest(colors: Colors, wanted: Color) -> Pixel {
  claim result < colors.size
  claim every color in colors { distance(colors[result], wanted) <= distance(color, wanted) }
  claim if colors.has(wanted) { colors[result] == wanted }

  var best = 0
  for i, color in colors {
    if distance(color, wanted) < distance(colors[best], wanted) { best = i }
  }

  Pixel(best)
}

// Remembers each match, since frames have few colors and many pixels.
pub type Matcher { pub readonly colors: Colors, known: Map<u32, Pixel> }
  claim every packed, pixel in @known { pixel == nearest(@colors, unpacked(packed)) }

pub fn Matcher.new(take colors: Colors) -> Matcher { Matcher { colors, known: Map() } }

pub fn Matcher.pixels(edit self, painted: [u8]) -> List<Pixel> {
  claim @colors == old @colors and result.size == painted.size / 4
  claim every i, pixel in result { pixel == nearest(@colors, unpacked(packed_at(painted, i))) }

  // An area that's painted in one of the colors has exactly that color.
  claim every i, pixel in result {
    color = Color { red: painted[4 * i], green: painted[4 * i + 1], blue: painted[4 * i + 2] }
    if @colors.has(color) { @colors[pixel] == color }
  }

  var pixels = List.filled(painted.size / 4, Pixel(0))
  var last = u32(0), pixel = @pixel(last)
  for i in 0..pixels.size {
    invariant @colors == old @colors and pixel == nearest(@colors, unpacked(last))

    packed = packed_at(painted, i)
    if packed != last { (last, pixel) = (packed, @pixel(packed)) }
    pixels[i] = pixel
  }

  pixels
}

fn Matcher.pixel(edit self, packed: u32) -> Pixel {
  claim @colors == old @colors and result == nearest(@colors, unpacked(packed))

  if @known.get(packed) is some(pixel) { return pixel }
  found = nearest(@colors, unpacked(packed))
  @known[packed] = found
  found
}
