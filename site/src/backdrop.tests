import ./helpers { each_shape }
import ./layout { lay_out }

fn paths(figure: Figure) -> List<Text> { figure.pieces[0].shapes.map(shape => shape.path) }

test "Classic's landscape is drawn as it always was" {
  layout = lay_out([:scoop, :seesaw, :wheel], 5, :classic)
  drawn = paths(landscape(layout))
  expect drawn[..2] == ["M-600 0H600V1000H-600Z", circle(xy(-130, 430), 330)]
  expect drawn[2..9] == List.filled_by(7, stripe => "M-480 {520 + 36 * stripe}H220")
  expect drawn[9..] == ["M-600 830Q-420 720 -200 835Q-20 770 150 840Q400 700 600 800V920H-600Z"]
  expect paths(ground(layout)) == ["M-600 910H600V1000H-600Z", "M-600 910H600"]
}

// A path's numbers, without its commands.
fn numbers(path: Str) -> List<F64> {
  var spaced = Text(path)
  for letter in ["M", "H", "V", "Q", "Z", "a"] { spaced = spaced.replace(letter, " ") }
  spaced.words().list().map(word => word.to_float() else panic("{word} isn't a number"))
}

fn placed(figure: Figure, x: F64, y: F64) -> Vector { figure.anchor + xy(x, y) * figure.scale }

test "the landscape fills a print of any shape, and the machine stands on its ground" {
  layout = lay_out([:scoop, :seesaw, :wheel], 5, each_shape())
  (sky, land, frame) = (landscape(layout), ground(layout), layout.frame)
  [left, top, right, bottom, _] = numbers(paths(sky)[0]) else panic("the sky isn't a rectangle")
  expect placed(sky, left, top).distance(frame.point(0, 0)) < 0.001
  expect placed(sky, right, bottom).distance(frame.point(1, 1)) < 0.001

  band = numbers(paths(land)[0])
  expect placed(land, band[0], band[1]).distance(xy(frame.left, layout.ground())) < 0.001
  expect placed(land, band[2], band[3]).distance(frame.point(1, 1)) < 0.001

  // The hills run from side to side, and down behind the band.
  skyline = numbers(paths(sky)[9])
  expect [skyline[0], skyline[12], skyline[15]] == [left, right, left]
  expect skyline[1] < band[1] < skyline[14]

  // The whole sun is in the sky.
  [sun_left, middle, radius, ..] = numbers(paths(sky)[1]) else panic("the sun isn't a circle")
  expect left < sun_left and sun_left + 2.0 * radius < right
  expect top < middle - radius and middle + radius < band[1]
}
