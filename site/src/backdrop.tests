import ./helpers { each_shape, still_paths }
import ./layout { lay_out }
import ./svg_file { numbers }

fn path_numbers(path: Str) -> List<F64> {
  var spaced = Text(path)
  for letter in ["M", "H", "V", "Q", "Z", "a"] { spaced = spaced.replace(letter, " ") }
  numbers(spaced)
}

fn placed(figure: Figure, x: F64, y: F64) -> Vector {
  figure.placement.anchor + xy(x, y) * figure.placement.scale
}

test "the landscape fills a print of any shape, and the machine stands on its ground" {
  layout = lay_out([:scoop, :seesaw, :wheel], 5, each_shape())
  (sky, land, frame) = (landscape(layout), ground(layout), layout.frame)
  [left, top, right, bottom, _] =
    path_numbers(still_paths(sky)[0]) else panic("the sky isn't a rectangle")
  expect placed(sky, left, top).distance(frame.point(0, 0)) < 0.001
  expect placed(sky, right, bottom).distance(frame.point(1, 1)) < 0.001

  band = path_numbers(still_paths(land)[0])
  expect placed(land, band[0], band[1]).distance(xy(frame.left, layout.ground())) < 0.001
  expect placed(land, band[2], band[3]).distance(frame.point(1, 1)) < 0.001

  // The hills run from side to side, and down behind the band.
  skyline = path_numbers(still_paths(sky)[9])
  expect [skyline[0], skyline[12], skyline[15]] == [left, right, left]
  expect skyline[1] < band[1] < skyline[14]

  // The whole sun is in the sky.
  [sun_left, middle, radius, ..] =
    path_numbers(still_paths(sky)[1]) else panic("the sun isn't a circle")
  expect left < sun_left and sun_left + 2.0 * radius < right
  expect top < middle - radius and middle + radius < band[1]
}
