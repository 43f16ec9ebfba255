import ./timetable { Trip }

// The parts take their drops at 0, 4, 6 and 8.5 seconds of a 12 second circuit.
fn sample(crowd: Crowd) -> Drizzle {
  trips = [4000, 2000, 2500, 3500].map(time => Trip { delay: 600, travel: time - 600 })
  Drizzle(Timetable(trips, LoopLength.whole(4)), crowd)
}

test "a bigger crowd puts more drops in each loop" {
  expect Crowd.all.map(crowd => sample(crowd).rhythm)
    == [[0], [0, 2000], [0, 1000, 2500], [0, 1000, 2000, 3000]]
  expect Crowd.all.map(crowd => sample(crowd).drops().size) == [3, 6, 9, 12]
}

test "the circuit is already full when the clock starts" {
  drizzle = sample(:drizzle)
  expect drizzle.drops().map(drop => drizzle.age(drop, 100))
    == [100, 8100, 4100, 10_100, 6100, 2100]
  expect drizzle.place(Drop { lap: 1, slot: 0 }, 100) == Place { stage: 2, elapsed: 2100 }
}

test "a part's phase comes from the last drop that passed it" (crowd: Crowd, age: u16, now: i32) {
  drizzle = sample(crowd)
  passed = drizzle.drops().map(drop => (drizzle.age(drop, now) - age).floor_mod(12_000))
  expect drizzle.time_since(age, now) == passed.min()
}

fn rhythms(beats: Int) -> List<List<Int>> {
  timetable = Timetable(List.filled(4, Trip { delay: 600, travel: 2000 }), LoopLength { beats })
  Crowd.all.map(crowd => Drizzle(timetable, crowd).rhythm)
}

test "an extra half second spreads the drops out, and adds none" {
  expect rhythms(5) == [[0], [0], [0, 1000], [0, 1000]]
  expect rhythms(9) == [[0], [0, 2000], [0, 1500, 3000], [0, 1000, 2000, 3000]]
  expect rhythms(15).map(rhythm => rhythm.size) == [2, 4, 6, 7]
}
