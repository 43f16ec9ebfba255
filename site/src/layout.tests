import ./design { Handful }
import ./geometry { Vector, any_touch }
import ./helpers { each_fitted_shape, each_shape, ratio_of }
import ./motion { drop_radius }

// Everywhere that a drop can be on a route, whether its chute is straight, dipped or looped.
fn points_on(route: Route) -> List<Vector> {
  var points = List.filled_by(30, i => route.flight.at(route.flight.duration * i / 30))
  for extra_time in [0, 333, 999] {
    track = route.chute().track(extra_time)
    points.extend(List.filled_by(30, i => track.at(F64(i) / 30.0)))
  }

  points + List.filled_by(5, i => route.fall().at(i * 70))
}

fn is_sound(kinds: [Kind], seed: Int, shape: PrintShape) {
  layout = lay_out(kinds, seed, shape)
  expect layout.stations[0].kind is none and layout.routes.size == layout.stations.size
  expect layout.stations[1..].filter_map(station => station.kind) == kinds

  frame = layout.frame
  var earlier = List<Vector>()
  for i, route in layout.routes {
    expect route.flight.from.distance(layout.stations[i].outlet()) < 0.3
    expect route.inlet == layout.stations[(i + 1) % layout.stations.size].inlet

    points = points_on(route)
    for point in points {
      expect frame.left < point.x < frame.left + frame.width
        and frame.top < point.y < layout.ground()

      // A boot or an umbrella sends a drop off from the very point where the last route ended.
      if point.distance(layout.stations[i].inlet) < 30.0 { continue }
      expect earlier.all(other => other.distance(point) > 20.0)
    }

    // It doesn't pass through the lift, or any part but the two that it joins.
    expect points.all(
      point => point.x * layout.stations[0].facing < lift.near_edge or i == 0 and point.y < 0.0
    )
    for j, other in layout.stations {
      if j == i or j == i + 1 { continue }
      expect not any_touch(points.map(center => Disc { center, radius: drop_radius }), other.room())
    }

    earlier.extend(points)
  }
}

test "any handful makes a closed circuit that fits its print and never crosses itself" (
  kinds: Handful,
  seed: u16,
) {
  for shape in PrintShape.all { is_sound(kinds, seed, shape) }
}

test "so do the fewest and the most of each kind" {
  kinds = List.filled(each(fewest_parts, most_parts), Kind.all[each(0..Kind.all.size)])
  is_sound(kinds, 1, each_shape())
}

test "so do twelve seesaws, twelve screws and three boots at No. 3" {
  (count, kind) = each((12, Kind.seesaw), (12, Kind.screw), (3, Kind.boot))
  is_sound(List.filled(count, kind), 3, each_shape())
}

test "a print has its shape's ratio" {
  shape = each_shape()
  frame = lay_out([:scoop, :seesaw, :wheel], 5, shape).frame
  expect (frame.width / frame.height - ratio_of(shape)).abs() < 0.000001
}

// This measures only where drops go and parts stand, which is less than is drawn.
test "except in Classic, the opening parts span two thirds of the print, across and above the caption" {
  shape = each_fitted_shape()
  layout = lay_out([:scoop, :wheel, :seesaw, :screw, :umbrella, :boot], each(1..=20), shape)
  points = layout.stations.flat_map(station => [station.inlet, station.outlet(), station.base()])
    + layout.routes.map(route => route.chute().head)
  used = bounds(points.map(center => Disc { center, radius: 0 }))
  expect used.width >= layout.frame.width * 2.0 / 3.0
  expect used.height >= (layout.ground() - layout.frame.top) * 2.0 / 3.0
}

test "a seed always grows the same layout, and another seed grows another" {
  kinds: List<Kind> = [:scoop, :seesaw, :wheel]
  shape = each_shape()
  expect lay_out(kinds, 7, shape) == lay_out(kinds, 7, shape)
  expect lay_out(kinds, 7, shape) != lay_out(kinds, 8, shape)
}

test "each shape grows its own circuit, and doesn't just frame another's" {
  routes = PrintShape.all.map(shape => lay_out(Kind.all, 5, shape).routes)
  expect routes.all(one => routes.count(other => other == one) == 1)
}
