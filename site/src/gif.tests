import ./gif_file { play }

const flag: Colors = [Color { red: 255, green: 0, blue: 1 }, Color { red: 2, green: 171, blue: 16 }]

test "a file has its size and colors, and repeats for ever" {
  var gif = Gif(300, 2, 40, flag)
  gif.add_frame(List.filled_by(600, i => if i == 301 { 1 } else { 0 }))
  movie = play(gif.file())
  expect (movie.width, movie.height, movie.repeats_for_ever) == (300, 2, true)
  expect [movie.color_at(0, 1, 0), movie.color_at(0, 1, 1)] == ["#ff0001", "#02ab10"]
}

// There are few colors, so that pixels often stay as they were, or go back to what they were.
test "each frame is shown exactly, for the time that was asked" (frames: List<[Bool; 6]>) {
  frame_time: FrameTime = each(40, 50)
  pictures: List<List<Pixel>> =
    frames.map(frame => List.filled_by(6, i => if frame[i] { Pixel(62) } else { 0 }))
  var gif = Gif(3, 2, frame_time, List.filled(63, flag[0]))
  for picture in pictures { gif.add_frame(picture) }
  movie = play(gif.file())
  expect movie.frames.size == pictures.size
  for i, frame in movie.frames {
    expect frame.duration == frame_time and frame.pixels == pictures[i]
  }
}

test "a frame that takes many blocks is shown exactly, and costs little to show again" {
  picture: List<Pixel> = List.filled_by(10_000, i => Pixel(i * i / 7 % 63))
  var gif = Gif(100, 100, 40, List.filled(63, flag[0]))
  gif.add_frame(picture)
  first_size = gif.file().size
  gif.add_frame(picture)
  expect first_size > 1500 and gif.file().size - first_size < 200
  expect play(gif.file()).frames.all(frame => frame.pixels == picture)
}
