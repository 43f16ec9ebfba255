// The notes that a machine plays. Each part sounds its own as it takes a drop.
import ./drizzle { Drizzle }

// A pentatonic scale in semitones above middle C, in which no two notes clash. It falls as the
// drops do.
const scale = [28, 26, 24, 21, 19, 16, 14, 12, 9, 7, 4, 0, -5]

// The frequencies of the notes that start after `from`, and no later than `to`.
pub fn notes(drizzle: Drizzle, from: Int, to: Int) -> List<F64> {
  stages = drizzle.timetable.stages
  var struck = List<F64>()
  for i, stage in stages {
    if drizzle.time_since(stage.start, to) >= to - from { continue }

    // The lift is the first stage, but it takes its drops at the very bottom.
    depth = (i - 1).floor_mod(stages.size)
    semitones = scale[depth * (scale.size - 1) / (stages.size - 1)]
    struck.push(261.63 * (F64(semitones) / 12.0).exp2())
  }

  struck
}
