fn painted(colors: [Color]) -> List<u8> {
  colors.flat_map(color => [color.red, color.green, color.blue, 255])
}

fn gray(level: Int) -> Color { Color { red: u8(level), green: u8(level), blue: u8(level) } }

fn as_shown(edit matcher: Matcher, colors: [Color]) -> List<Color> {
  matcher.pixels(painted(colors)).map(pixel => matcher.colors[pixel])
}

expect color_of(:fairground, :paper) == Color { red: 0xf8, green: 0xef, blue: 0xdc }

test "each ink is shown exactly, even if the first frame has none of it" (sample: List<Color>) {
  for palette in Palette.all {
    inks = Ink.all.map(ink => color_of(palette, ink))
    var matcher = Matcher(colors_for(palette, painted(sample)))
    expect as_shown(edit matcher, inks) == inks
  }
}

test "an edge with more blends than a GIF has colors is still shown closely" {
  edge = List.filled_by(256, gray)
  var matcher = Matcher(colors_for(:midnight, painted(edge)))
  expect matcher.colors.size == 63
  for level, shown in as_shown(edit matcher, edge) { expect (Int(shown.red) - level).abs() <= 4 }
}

test "a common blend is kept exactly, among many rare ones" {
  sample = List.filled_by(256, gray) + List.filled(1000, gray(101))
  expect colors_for(:midnight, painted(sample)).has(gray(101))
}

test "a color is shown alike, whatever is beside it and whatever came before" (
  frames: List<List<Color>>,
  still: Color,
) {
  var matcher = Matcher(colors_for(:sherbet, []))
  first = as_shown(edit matcher, [still])[0]
  for others in frames {
    expect as_shown(edit matcher, others + [still]).last() == first
  }
}

test "a pixel that's nearly an ink is told from one that's blank or white" {
  near = Color { red: 0x0a, green: 0x0b, blue: 0x22 }
  frame = painted([gray(0), near, gray(255)])
  expect [0, 1, 2].map(pixel => is_about(frame, pixel, :midnight, :ground)) == [false, true, false]
}
