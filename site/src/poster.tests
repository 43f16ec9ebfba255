import ./layout { lay_out }

expect unwound([350.0, 10.0, 355.0, -20.0]) == [350.0, 370.0, 355.0, 340.0]

test "in the file, each drop ends the loop where another began it" {
  chosen = Design { loop_seconds: 3 }
  built = Machine(lay_out(chosen.parts, chosen.seed), 3, chosen.crowd)
  text = svg(chosen, built)
  expect text.split_text("dur=\"").list()[1..].all(rest => rest.starts_with("3000ms"))

  // The drops are drawn last.
  moves = text.split_text("type=\"translate\"").list()
  var starts = List<Text>(), ends = List<Text>()
  for move in moves[moves.size - built.drizzle.drops().size..] {
    values = move.cut_text("values=\"").1 else panic("a move has no values")
    frames = values.cut('"').0.split(';').list()
    expect frames.size == 121
    starts.push(frames[0])
    ends.push(frames[120])
  }

  expect starts != ends and starts.sorted() == ends.sorted()
}
