test "there are thirteen lengths, and a whole one is written with no point" {
  lengths = List.filled_by(13, i => LoopLength { beats: 4 + i })
  expect lengths.map(length => length.text()).join(" ") == "2 2.5 3 3.5 4 4.5 5 5.5 6 6.5 7 7.5 8"
  expect lengths.map(length => length.time()) == List.filled_by(13, i => 2000 + 500 * i)
}

fn time_read_from(text: Str) -> Int? { LoopLength.read(text).map(length => length.time()) }

test time_read_from {
  "2"                   => 2000
  "2.5"                 => 2500
  "7.5"                 => 7500
  "8"                   => 8000
  "03"                  => 3000
  "+3"                  => 3000
  ""                    => none
  "1"                   => none
  "9"                   => none
  "1.5"                 => none
  "8.5"                 => none
  "2.25"                => none
  "2,5"                 => none
  "2.50"                => none
  "3.0"                 => none
  "02.5"                => none
  "+2.5"                => none
  " 2.5"                => none
  "25e-1"               => none
  "9223372036854775807" => none
}
