import ./design { Handful }
import ./helpers { each_fitted_shape, fitted_shapes }
import ./layout { lay_out }
import ./station { Kind }

// Measured from its path, a cloud reaches 69.5 to the left and 70.2 to the right, and has an
// outline.
const cloud_width = 143.0
const plank_width = 176.0

fn suits_its_print(layout: Layout, seed: Int) {
  frame = layout.frame
  figures = scatter(layout, :downpour, seed)
  expect figures.any(figure => figure.name == "Cloud")
  for figure in figures {
    if figure.name == "Cloud" { expect cloud_width * figure.placement.scale <= plank_width }

    trimming = Trimming.all.first_where(it => it.label == figure.name) else panic("not a trimming")
    (at, radius) = (figure.placement.anchor, trimming.radius * figure.placement.scale - 0.001)
    expect frame.left < at.x - radius and at.x + radius < frame.left + frame.width
    expect frame.top < at.y - radius and at.y + radius < layout.ground()
  }
}

test "except in Classic, the scenery stays on the print, and no cloud is wider than a plank" (
  kinds: Handful,
  seed: u16,
) {
  for shape in fitted_shapes { suits_its_print(lay_out(kinds, seed, shape), seed) }
}

test "that holds on the largest prints and the smallest" {
  kinds = each(List.filled(12, Kind.seesaw), List.filled(3, Kind.screw))
  seed = each(1..=5)
  suits_its_print(lay_out(kinds, seed, each_fitted_shape()), seed)
}
