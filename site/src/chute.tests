type Span = Int where 170 <= it <= 500
type ExtraTime = Int where 0 <= it < 1000

fn sample(span: Span, goes_left: Bool) -> Chute {
  Chute { head: xy(0, 0), spout: xy(F64(if goes_left { -span } else { span }), 45) }
}

test "a chute grows by the distance that a drop covers in the extra time" (
  span: Span,
  goes_left: Bool,
  time: ExtraTime,
) {
  chute = sample(span, goes_left)
  track = chute.track(time)
  expect (track.length() - chute.track(0).length() - F64(time) * 0.15).abs() < 0.2
  expect track.at(0).distance(chute.head) < 0.001 and track.at(1).distance(chute.spout) < 0.001
}

test "a lengthened chute stays in its room" (span: Span, goes_left: Bool) {
  chute = sample(span, goes_left)
  room = chute.room()
  for point in chute.track(each(1, 333, 334, 999)).points {
    expect room.any(disc => disc.center.distance(point) < disc.radius)
  }
}
