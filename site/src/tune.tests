import ./loop_length { LoopLength }
import ./timetable { Timetable, Trip }

test "each part sounds once for each drop that it takes" {
  // The parts take their drop at 0, 1, 2.5 and 4.5 seconds, and the loop is 4 seconds long.
  trips = [1000, 1500, 2000, 3500].map(time => Trip { delay: 500, travel: time - 500 })
  mist = Drizzle(Timetable(trips, LoopLength.whole(4)), :mist)
  var heard = List<(Int, Int)>()
  for now in 20..=4000 by 20 {
    for note in notes(mist, now - 20, now) { heard.push((now, note.round().to_int_clamped())) }
  }

  expect heard == [(500, 440), (1000, 1319), (2500, 784), (4000, 196)]
  expect notes(mist, 1000, 1000).is_empty()
}

test "the tune comes round with a loop of 2.5 seconds" {
  // The parts take their drop at 0, 1, 2.5 and 4.5 seconds.
  trips = [1000, 1500, 2000, 3000].map(time => Trip { delay: 500, travel: time - 500 })
  mist = Drizzle(Timetable(trips, LoopLength { beats: 5 }), :mist)
  var heard = List<Int>()
  for now in 20..=5000 by 20 {
    for _ in notes(mist, now - 20, now) { heard.push(now) }
  }

  expect heard == [1000, 2000, 2500, 2500, 3500, 4500, 5000, 5000]
}
