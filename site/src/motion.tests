test "a track is followed by distance, even past a repeated point" {
  track = Track([xy(0, 0), xy(30, 0), xy(30, 0), xy(30, 10)])
  expect track.length() == 40.0
  expect [0.0, 0.5, 0.75, 0.875, 1.0].map(share => track.at(share))
    == [xy(0, 0), xy(20, 0), xy(30, 0), xy(30, 5), xy(30, 10)]
}

test "a flight retraces the throw that lands in the same place" {
  landing = thrown(xy(0, 0), xy(100, -450), 1000)
  expect landing == xy(100, 0)
  expect Flight { from: xy(0, 0), to: landing, duration: 1000 }.at(500) == xy(50, -112.5)
}
