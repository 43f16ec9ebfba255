// Choosing a shape on the page.
import test_tabs { BoundingBox, BrowserTab, becomes_true, css, open_tab, wait }
import ./helpers { each_shape, frame, small }
import ./svg_file

with test_tabs

table ratio_of(shape: PrintShape) -> F64 {
  :classic => 6.0 / 5.0
  :square  => 1.0
  :tall    => 9.0 / 16.0
  :wide    => 16.0 / 9.0
}

fn has_ratio(view_box: Str, shape: PrintShape) -> Bool {
  [_, _, width, height] =
    view_box.words().list().filter_map(word => word.to_float()) else panic("not a view box")
  (width / height - ratio_of(shape)).abs() < 0.001
}

fn shows(tab: BrowserTab, shape: PrintShape) -> Bool {
  box = tab.bounding_box(css(".picture"))
  has_ratio(frame(tab) else "", shape)
    and (box.width / box.height - ratio_of(shape)).abs() < 0.001
    and tab.texts(css("[aria-label=Shape] [aria-pressed=true]")) == [shape.label]
}

fn is_inside(inner: BoundingBox, outer: BoundingBox, margin: F64 = 0.0) -> Bool {
  outer.x + margin <= inner.x
    and inner.x + inner.width + margin <= outer.x + outer.width
    and outer.y <= inner.y
    and inner.y + inner.height <= outer.y + outer.height
}

test "a shape is added to the link and changes nothing else there, and Classic takes it out" {
  link = "/?parts=boot-screw-wheel&loop=7&crowd=mist&inks=sherbet&no=77"
  tab = open_tab(link)
  (name, first) = (tab.texts(css(".name")), frame(tab))
  for (shape, field, note) in [
    (PrintShape.square, "&shape=square", "1:1"),
    (PrintShape.tall, "&shape=tall", "9:16"),
    (PrintShape.wide, "&shape=wide", "16:9"),
    (PrintShape.classic, "", "6:5"),
  ] {
    tab.click(shape.label)
    expect tab.address() == link + field and shows(tab, shape)
    expect tab.texts(css(".name")) == name and tab.texts(css("#shape-note")) == [note]
  }

  expect frame(tab) == first
}

test "an unreadable shape is Classic, a surprise keeps the shape, and Back undoes both" {
  tab = open_tab("/?parts=scoop-seesaw-wheel&loop=4&crowd=mist&inks=midnight&no=5&shape=round")
  first = frame(tab)
  expect shows(tab, :classic)

  tab.click("Wide")
  expect shows(tab, :wide) and tab.texts(css(".name")) == ["The Patented Trickle Escort"]
  tab.click("Surprise me")
  expect shows(tab, :wide)
  tab.back()
  tab.back()
  expect shows(tab, :classic) and frame(tab) == first
}

test "every other control keeps the shape" {
  tab = open_tab("{small}&shape=tall")
  tab.click("Pause")
  tab.type("Loop length", "6")
  for control in ["Regrow", "Add Boot", "Part 1: Scoop", "Remove", "Mist", "Midnight"] {
    tab.click(control)
    expect tab.address().ends_with("&shape=tall") and shows(tab, :tall)
  }
}

test "a saved print has the shape, and says so in its name" {
  (shape, name) = each(
    (PrintShape.classic, "the-patented-trickle-escort.svg"),
    (PrintShape.square, "the-patented-trickle-escort-square.svg"),
    (PrintShape.tall, "the-patented-trickle-escort-tall.svg"),
    (PrintShape.wide, "the-patented-trickle-escort-wide.svg"),
  )
  tab = open_tab(
    "/?parts=scoop-seesaw-wheel&loop=2&crowd=downpour&inks=midnight&no=5&shape={shape.name}"
  )
  tab.click("Save print")
  [file] = tab.downloads() else panic("there should be one file")
  expect file.name == name and has_ratio(svg_file.parse(file.text()).attribute("viewBox"), shape)
}

test "full screen and zoom follow the shape" {
  shape = each_shape()
  tab = open_tab("{small}&shape={shape.name}")
  tab.click("Pause")
  tab.click("Full screen")
  expect becomes_true(5s, () => tab.count(css(".print:fullscreen")) == 1)
  (screen, whole) = (tab.bounding_box(css(".print")), tab.bounding_box(css(".picture")))
  spare = min(screen.width - whole.width, screen.height - whole.height)
  expect shows(tab, shape) and spare.abs() < 1.0
  tab.click("Zoom in")
  wait(1s)
  expect (tab.bounding_box(css(".picture")).height - 2.0 * whole.height).abs() < 1.0
}

test "a print that's zoomed in still covers its frame after a change of shape" {
  tab = open_tab("{small}&shape=wide")
  tab.click("Pause")
  tab.click("Zoom in")
  for _ in 0..12 { tab.press_in(css(".zoomable-frame"), "right") }
  tab.click("Tall")
  wait(1s)
  (window, picture) = (tab.bounding_box(css(".zoomable-frame")), tab.bounding_box(css(".picture")))
  expect (window.width / window.height - 9.0 / 16.0).abs() < 0.001
  expect (picture.height - 2.0 * window.height).abs() < 1.0
    and is_inside(window, picture, margin: -1.0)
}

// No name is longer than this machine's.
test "the caption fits its band, with a margin at each side" {
  shape = each_shape()
  tab = open_tab("/?parts=boot-boot-boot&loop=8&crowd=downpour&no=9920&shape={shape.name}")
  expect tab.texts(css(".name")) == ["The Improbable Raindrop Persuader"]
  band = tab.bounding_box(css(".picture > :nth-child(3) path:first-child"))
  for line in tab.bounding_boxes(css(".name, .facts")) {
    expect is_inside(line, band, margin: band.width / 20.0)
  }
}

test "so does the longest small print, which has a half second in it" {
  scoops = List.filled(12, "scoop").join("-")
  tab = open_tab("/?parts={scoops}&loop=2.5&crowd=downpour&no=9990&shape=tall")
  expect tab.texts(css(".facts")) == ["No. 9990 · 48 drops · once round in 24 loops of 2.5 seconds"]
  band = tab.bounding_box(css(".picture > :nth-child(3) path:first-child"))
  expect is_inside(tab.bounding_box(css(".facts")), band, margin: band.width / 20.0)
}

test "in a window of 1280 by 800, the print, its buttons and the shapes show without scrolling" {
  tab = open_tab("/?shape={each_shape().name}")
  for box in tab.bounding_boxes(css(".print, .toolbar button, [aria-label=Shape]")) {
    expect is_inside(box, BoundingBox { x: 0, y: 0, width: 1280, height: 800 })
  }
}

test "on a phone nothing overflows, the print leaves room for the controls, and both files save" {
  set_time_limit(120s)
  shape = each_shape()
  tab = open_tab("/?loop=2&shape={shape.name}")
  tab.click("Pause")
  tab.resize(390, 800)
  expect not tab.overflows_horizontally(css("html")) and shows(tab, shape)
  expect tab.bounding_box(css(".print")).height < 420.0
  tab.click("Save print")
  tab.click("Save GIF")
  expect becomes_true(30s, () => tab.downloads().size == 2)
}

fn print_height(tab: BrowserTab) -> F64 { tab.bounding_box(css(".picture")).height }

test "on a phone held sideways, the print is no taller than the window" {
  shape = each_shape()
  tab = open_tab("/")
  tab.click("Pause")
  tab.resize(844, 390)
  tab.click(shape.label)
  expect 300.0 <= print_height(tab) <= 390.0 and shows(tab, shape)
  for (width, height) in [(667, 375), (932, 430), (568, 320)] {
    tab.resize(width, height)
    expect print_height(tab) <= F64(height) and shows(tab, shape)
  }
}

// These were measured before the print could shrink to fit.
test "on an upright phone, and in a window that's 600 tall or more, the print keeps its size" {
  shape = each_shape()
  tab = open_tab("/?shape={shape.name}")
  tab.click("Pause")
  for (width, height, by_shape) in [
    (1366, 768, [644.0, 644.0, 644.0, 434.7]),
    (932, 600, [410.0, 476.0, 476.0, 276.8]),
    (844, 600, [506.7, 524.0, 533.3, 342.0]),
    (390, 844, [298.3, 358.0, 422.0, 201.4]),
    (375, 553, [285.8, 343.0, 533.3, 192.9]),
    (320, 568, [240.0, 284.0, 284.0, 162.0]),
  ] {
    tab.resize(width, height)
    expect (print_height(tab) - by_shape[Int(shape)]).abs() < 0.1
  }
}

test "on an upright phone, the print stays in view while the controls scroll under it" {
  tab = open_tab("/?shape={each_shape().name}")
  tab.click("Pause")
  tab.resize(390, 844)
  before = tab.bounding_box("Regrow").y
  tab.scroll_by(css(".masthead"), 0.0, 600.0)
  expect (before - tab.bounding_box("Regrow").y).round() == 600.0
  expect tab.bounding_box(css(".print")).y == 0.0
}

// The page is rearranged at a width of 896, and for a window that's over 1.5 times as tall as wide.
test "in any window, the whole print can be scrolled into view, and is as large as there's room for" {
  set_time_limit(240s)
  shape = each_shape()
  tab = open_tab("{small}&shape={shape.name}")
  tab.click("Pause")
  for width in [320, 375, 568, 895, 896, 2560] {
    for height in [300, 390, 450, 480, 481, 530, 600] {
      tab.resize(width, height)
      tab.hover(css(".masthead"))
      tab.scroll_by(css(".masthead"), 0.0, tab.bounding_box(css(".print")).y.floor())
      picture = tab.bounding_box(css(".picture"))
      window = BoundingBox { x: 0, y: 0, width: F64(width), height: F64(height) }
      expect is_inside(picture, window) and shows(tab, shape)

      // The mat takes up to 20 pixels. An upright phone's print leaves room for the controls, and
      // one that's over 435 tall may leave room for its buttons.
      easel = tab.bounding_box(css(".toolbar"))
      spare = min(window.height - picture.height, easel.width - picture.width)
      expect spare < 20.1 or 3 * width < 2 * height or picture.height > 435.0
    }
  }
}
