import ./helpers { read_link }

test "a link holds the whole design" (design: Design) {
  expect read_link("{design.link()}") == design
}
