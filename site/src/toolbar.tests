import test_tabs { becomes_true, css, open_blank_tab, open_tab, wait }
import ./helpers { drop_count, drop_poses, each_shape, has_ratio, shows_shape, small }
import ./print_shape { PrintShape }
import ./svg_file

with test_tabs

test "after one loop, and not before, the same drops fill the same places" {
  set_time_limit(120s)
  tab = open_tab(small)
  tab.set_frame_rate(4)
  wait(1100ms)
  start = drop_poses(tab)
  for half_seconds in 1..=8 {
    wait(500ms)
    expect drop_count(tab) == start.size
    expect (drop_poses(tab).sorted() == start.sorted()) == (half_seconds == 8)
  }

  // Each of the three slots has five drops, and each of those has moved up one place.
  expect drop_poses(tab) == start.chunks(5).list().flat_map(slot => slot[4..] + slot[..4])
}

test "Pause stops the machine, and Play goes on from there" {
  tab = open_tab(small)
  tab.click("Pause")
  paused = drop_poses(tab)
  wait(3s)
  expect drop_poses(tab) == paused
  tab.click("Play")
  wait(200ms)
  expect drop_poses(tab) != paused
  expect (tab.value("Moment in the loop").to_int() else -1) is 1..=999
}

test "the slider stops the machine at a moment, which a shorter loop wraps round" {
  tab = open_tab(small)
  tab.type("Moment in the loop", "3250")
  wait(1s)
  expect tab.attribute(css("[data-name='Loop dial'] g g:last-child"), "transform")
    == "translate(0 0) rotate(292.5) scale(1)"
  expect tab.texts(css("#moment")) == ["3.25 s"] and tab.is_visible("Play")
  tab.type("Loop length", "2")
  expect tab.texts(css("#moment")) == ["1.25 s"] and tab.value("Moment in the loop") == "1250"
}

test "slow motion runs at a quarter of the speed" {
  tab = open_tab(small)
  tab.set_frame_rate(10)
  tab.type("Moment in the loop", "1000")
  tab.click("Slow motion")
  tab.click("Play")
  wait(4s)
  expect (tab.value("Moment in the loop").to_int() else -1) is 1950..=2050
}

test "a tab that's been hidden goes on from about where it was" {
  tab = open_tab(small)
  tab.set_frame_rate(10)
  tab.type("Moment in the loop", "1000")
  tab.click("Play")
  wait(500ms)
  tab.hide()
  wait(62s)
  tab.show()
  wait(500ms)
  expect (tab.value("Moment in the loop").to_int() else -1) is 1800..=2300
}

test "the print starts still for someone who prefers less motion" {
  tab = open_blank_tab()
  tab.set_reduced_motion(true)
  tab.visit(small)
  wait(1s)
  expect tab.texts(css("#moment")) == ["0.00 s"] and tab.is_visible("Play")
}

test "a print of any shape can fill the screen, and be zoomed there" {
  shape = each_shape()
  tab = open_tab("{small}&shape={shape.name}")
  tab.click("Pause")
  tab.click("Full screen")
  expect becomes_true(5s, () => tab.count(css(".print:fullscreen")) == 1)
  (screen, whole) = (tab.bounding_box(css(".print")), tab.bounding_box(css(".picture")))
  spare = min(screen.width - whole.width, screen.height - whole.height)
  expect shows_shape(tab, shape) and spare.abs() < 1.0 and whole.width <= screen.width
  if shape != :wide { expect (whole.height - screen.height).abs() < 1.0 }
  tab.click("Zoom in")
  wait(1s)
  expect (tab.bounding_box(css(".picture")).height - 2.0 * whole.height).abs() < 1.0
}

test "the copied link is the machine's address" {
  tab = open_tab(small)
  tab.click("Copy link")
  expect (tab.copied() else "").ends_with(small) and tab.is_visible("Link copied.")
}

test "the saved print has the name and the facts that are on show" {
  tab = open_tab(small)
  tab.click("Save print")
  [file] = tab.downloads() else panic("there should be one file")
  [name, facts] = tab.texts(css(".name, .facts")) else panic("there should be two lines")
  expect file.name == name.lower_ascii().replace(" ", "-") + ".svg"
  expect file.text().contains(">{name}<") and file.text().contains(">{facts}<")
}

test "a saved print has the shape, and says so in its name" {
  (shape, name) = each(
    (PrintShape.classic, "the-patented-trickle-escort.svg"),
    (PrintShape.square, "the-patented-trickle-escort-square.svg"),
    (PrintShape.tall, "the-patented-trickle-escort-tall.svg"),
    (PrintShape.wide, "the-patented-trickle-escort-wide.svg"),
  )
  tab = open_tab(
    "/?parts=scoop-seesaw-wheel&loop=2&crowd=downpour&inks=midnight&no=5&shape={shape.name}"
  )
  tab.click("Save print")
  [file] = tab.downloads() else panic("there should be one file")
  expect file.name == name and has_ratio(svg_file.parse(file.text()).attribute("viewBox"), shape)
}

test "sound is off until it's asked for, and survives a change of machine" {
  tab = open_tab(small)
  tab.set_frame_rate(4)
  expect tab.attribute("Sound", "aria-pressed") == "false"
  tab.click("Sound")
  wait(1s)
  tab.click("Add Boot")
  wait(1s)
  expect tab.attribute("Sound", "aria-pressed") == "true"
  tab.click("Sound")
  expect tab.attribute("Sound", "aria-pressed") == "false"
}
