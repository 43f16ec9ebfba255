// These need 8, 4, 5 and 7 beats, which is 12 seconds in all.
const sample_trips = [
  Trip { delay: 3000, travel: 1000 },
  Trip { delay: 600, travel: 1250 },
  Trip { delay: 700, travel: 1301 },
  Trip { delay: 2000, travel: 1499 },
]

test "a circuit that fills its loops only has its chutes stretched to the beat" {
  timetable = Timetable(sample_trips, LoopLength.whole(4))
  expect timetable.loops == 3
  expect timetable.stages.map(stage => stage.start) == [0, 4000, 6000, 8500]
  expect timetable.stages.map(stage => stage.remedy)
    == [:on_time, :longer_chute(150), :longer_chute(499), :longer_chute(1)]
}

test "the time that's left in the last loop goes to cups and chutes" {
  timetable = Timetable(sample_trips, LoopLength.whole(5))
  expect timetable.circuit_time() == 15_000
  expect timetable.stages.map(stage => stage.remedy)
    == [:on_time, :waiting_cup(1650), :waiting_cup(999), :waiting_cup(1001)]
}

test "four stages can use up all but one beat of the longest loop" {
  trips = [1501, 1501, 1501, 2001].map(travel => Trip { delay: 0, travel })
  expect Timetable(trips, LoopLength.whole(8)).stages.map(stage => stage.remedy.time())
    == [1999, 2499, 2499, 2499]
}

test "a drop passes to the next stage at the moment that its part takes it" {
  timetable = Timetable(sample_trips, LoopLength.whole(4))
  expect timetable.place_at(0) == Place { stage: 0, elapsed: 0 }
  expect timetable.place_at(3999) == Place { stage: 0, elapsed: 3999 }
  expect timetable.place_at(4000) == Place { stage: 1, elapsed: 0 }
  expect timetable.place_at(11_999) == Place { stage: 3, elapsed: 3499 }
}

test "a loop with a half second in it is gone round as few times as will do" {
  timetables = [5, 7, 15].map(beats => Timetable(sample_trips, LoopLength { beats }))
  expect timetables.map(timetable => (timetable.loops, timetable.circuit_time()))
    == [(5, 12_500), (4, 14_000), (2, 15_000)]
}
