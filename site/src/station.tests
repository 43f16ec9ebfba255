fn carries_smoothly(station: Station) {
  expect station.carry(0).distance(station.inlet) < 0.001
  for time in 0..station.mechanism.delay {
    expect station.carry(time).distance(station.carry(time + 1)) < 0.6
  }
}

test "a part takes its drop at the inlet, and carries it without a jump" {
  carries_smoothly(Station(Kind.all[each(0..Kind.all.size)], xy(300, 200), each(1.0, -1.0)))
}

test "a part that faces left is a mirror image" {
  (right, left) = (Station(:scoop, xy(0, 0), 1), Station(:scoop, xy(0, 0), -1))
  expect right.outlet().distance(xy(149.1, -23.6)) < 0.1
  expect left.outlet().distance(xy(-149.1, -23.6)) < 0.1
  expect left.launch().x < 0.0 < right.launch().x
}

test "the lift lets go at the same point, however tall it is" {
  station = Station.lift(xy(0, each(200.0, 777.0, 3000.0)), -1)
  carries_smoothly(station)
  expect station.outlet().distance(xy(-60.5, -25.5)) < 0.2
}
