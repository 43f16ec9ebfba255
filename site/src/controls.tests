// The controls beside the print, in the order of the page. The parts are in parts_tray.tests.
import test_tabs { BrowserTab, css, open_blank_tab, open_tab }
import ./helpers { drawn, drop_count, frame, shows_shape, small }

with test_tabs

const one_bar = "/?parts=scoop-seesaw-wheel&loop=2.5&crowd=mist&inks=midnight&no=5"

// The slider, its note, the caption and the link all have to give the length.
fn gives_length(tab: BrowserTab, seconds: Str) {
  expect tab.value("Loop length") == seconds
  expect tab.texts(css("#loop-note")) == ["{seconds} seconds"]
  expect tab.texts(css(".facts"))[0].ends_with(" of {seconds} seconds")
  expect tab.address().contains("&loop={seconds}&")
}

// Where each part and piece of scenery stands. Only the cups may come and go.
fn places(tab: BrowserTab) -> List<Text> {
  var found = List<Text>()
  for i in 1..=tab.count(css(".picture > .figure")) {
    figure = css(".picture > :nth-child({i})")
    name = tab.attribute(figure, "data-name") else panic("a figure has no name")
    place = tab.attribute(figure, "transform") else panic("a figure has no place")
    if name != "Waiting cup" { found.push("{name} at {place}") }
  }

  found
}

test "Regrow changes the link's number, and nothing else there" {
  (before, after) = ("/?parts=boot-screw-wheel&loop=6.5&crowd=mist&inks=sherbet&no=", "&shape=wide")
  tab = open_tab("{before}9999{after}")
  tab.click("Regrow")
  number = tab.address().strip_prefix(before)?.strip_suffix(after)?.to_int()
  expect number is some(1..=9998)
}

test "a surprise draws the parts that it lists" {
  tab = open_tab(small)
  tab.click("Surprise me")
  listed = tab.texts(css(".tile span"))
  expect listed.size >= 4
  for name in ["Scoop", "Seesaw", "Bucket wheel", "Screw", "Umbrella", "Boot"] {
    expect drawn(tab, name) == listed.count(text => text.ends_with(name))
  }
}

test "a new loop length retimes the same layout" {
  tab = open_tab(small)
  layout = frame(tab)
  tab.type("Loop length", "7")
  expect tab.texts(css("#loop-note")) == ["7 seconds"]
  expect tab.texts(css("#crowd-note")) == ["6 drops in each loop"]
  drops = drop_count(tab)
  expect tab.texts(css(".facts"))
    == ["No. 5 · {drops} drops · once round in {drops / 6} loops of 7 seconds"]
  expect frame(tab) == layout
}

test "an arrow key takes off half a second and moves no part, and Back undoes the run of presses" {
  tab = open_tab("/")
  before = (frame(tab), places(tab))
  tab.press_in("Loop length", "left")
  gives_length(tab, "3.5")
  expect tab.texts(css(".name, .facts"))
    == ["The Patient Trickle Persuader", "No. 5 · 30 drops · once round in 10 loops of 3.5 seconds"]
  expect (frame(tab), places(tab)) == before and drop_count(tab) == 30

  tab.press("left")
  gives_length(tab, "3")
  tab.back()
  expect tab.address() == "/" and tab.value("Loop length") == "4"
  expect tab.texts(css("#loop-note")) == ["4 seconds"]
  expect tab.texts(css(".facts"))[0].ends_with(" of 4 seconds")
}

// German writes 2,5 for two and a half, and 2.500 for thousands.
test "the arrow keys step through every length, in any language, and a reload keeps it" {
  set_time_limit(120s)
  tab = open_blank_tab()
  tab.set_language(each("en", "de"))
  tab.set_reduced_motion(true)
  tab.visit(one_bar)
  gives_length(tab, "2.5")
  for _ in 0..2 { tab.press_in("Loop length", "left") }
  for seconds in "2 2.5 3 3.5 4 4.5 5 5.5 6 6.5 7 7.5 8".words() {
    gives_length(tab, seconds)
    tab.press("right")
  }

  tab.press("left")
  tab.reload()
  gives_length(tab, "7.5")
}

test "a drag stops at the nearest half second, and Back undoes all of it" {
  tab = open_tab(small)
  tab.click("Pause")
  box = tab.bounding_box("Loop length")
  tab.point_at("Loop length", box.width * 2.0 / 6.0, box.height / 2.0)
  tab.pointer_down()
  for (share, seconds) in [(0.42, "4.5"), (0.5, "5"), (0.59, "5.5")] {
    tab.point_at("Loop length", box.width * share, box.height / 2.0)
    gives_length(tab, seconds)
  }

  tab.pointer_up()
  tab.back()
  gives_length(tab, "4")
}

test "a link's half second reaches the timetable, the slider under the print and the saved print" {
  tab = open_tab(one_bar)
  facts = "No. 5 · 8 drops · once round in 8 loops of 2.5 seconds"
  expect tab.texts(css(".facts")) == [facts]
  expect tab.texts(css("#total"))
    == ["One drop’s journey takes 20.000 s, which is exactly 8 loops."]
  tab.click("Pause")
  for (key, moment) in [("end", "2.49 s"), ("home", "0.00 s")] {
    tab.press_in("Moment in the loop", key)
    expect tab.texts(css("#moment")) == [moment]
  }

  tab.click("Save print")
  [file] = tab.downloads() else panic("there should be one file")
  expect file.name == "the-patented-trickle-escort.svg" and file.text().contains(">{facts}<")
  durations = file.text().split_text("dur=\"").list()[1..].map(rest => Text(rest.cut('"').0))
  expect durations.size > 8 and durations.all(duration => duration == "2500ms")
}

test "the other controls keep a half second" {
  tab = open_tab(one_bar)
  tab.click("Pause")
  tab.click("Tall")
  expect tab.address() == "{one_bar}&shape=tall"
  expect tab.texts(css(".facts")) == ["No. 5 · 9 drops · once round in 9 loops of 2.5 seconds"]
  for control in ["Regrow", "Downpour", "Sherbet", "Add Boot", "Sound", "Save print", "Classic"] {
    tab.click(control)
    gives_length(tab, "2.5")
  }
}

test "a shower has 6 drops in 7.5 seconds, and the length stops at 8" {
  tab = open_tab("/?parts=scoop-seesaw-wheel&loop=7.5&crowd=shower&no=5")
  expect tab.texts(css("#crowd-note")) == ["6 drops in each loop"]
  expect tab.texts(css(".facts")) == ["No. 5 · 18 drops · once round in 3 loops of 7.5 seconds"]
  expect tab.texts(css("#total"))
    == ["One drop’s journey takes 22.500 s, which is exactly 3 loops."]
  for _ in 0..2 { tab.press_in("Loop length", "right") }
  gives_length(tab, "8")
}

test "crowding adds drops and trimmings to the same layout" {
  tab = open_tab(small)
  (layout, loops) = (frame(tab), drop_count(tab) / 3)
  tab.click("Mist")
  expect tab.texts(css("#crowd-note")) == ["1 drop in each loop"]
  expect drop_count(tab) == loops and drawn(tab, "Tulip") == 0
  tab.click("Downpour")
  expect drop_count(tab) == 4 * loops and drawn(tab, "Tulip") > 0
  expect tab.texts(css(".facts"))
    == ["No. 5 · {4 * loops} drops · once round in {loops} loops of 4 seconds"]
  expect frame(tab) == layout
}

test "other inks recolor the print, and one drop in each loop keeps a color of its own" {
  tab = open_tab(small)
  loops = drop_count(tab) / 3
  expect tab.count(css(".drop [fill='#ff8fb8']")) == loops
  tab.click("Midnight")
  expect tab.count(css(".drop [fill='#fff27a']")) == loops
  expect tab.count(css(".drop [fill='#5fe6ff']")) == 2 * loops
}

test "a shape is added to the link and changes nothing else there, and Classic takes it out" {
  link = "/?parts=boot-screw-wheel&loop=7&crowd=mist&inks=sherbet&no=77"
  tab = open_tab(link)
  (name, first) = (tab.texts(css(".name")), frame(tab))
  for (shape, field, note) in [
    (PrintShape.square, "&shape=square", "1:1"),
    (PrintShape.tall, "&shape=tall", "9:16"),
    (PrintShape.wide, "&shape=wide", "16:9"),
    (PrintShape.classic, "", "6:5"),
  ] {
    tab.click(shape.label)
    expect tab.address() == link + field and shows_shape(tab, shape)
    expect tab.texts(css(".name")) == name and tab.texts(css("#shape-note")) == [note]
  }

  expect frame(tab) == first
}

test "every other control keeps the shape" {
  tab = open_tab("{small}&shape=tall")
  tab.click("Pause")
  tab.type("Loop length", "6")
  for control in ["Regrow", "Add Boot", "Part 1: Scoop", "Remove", "Mist", "Midnight"] {
    tab.click(control)
    expect tab.address().ends_with("&shape=tall") and shows_shape(tab, :tall)
  }
}
