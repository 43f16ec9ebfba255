// How the page and its print fit windows of each size. Most of this comes from style.css.
import test_tabs { BoundingBox, BrowserTab, becomes_true, css, open_tab }
import ./helpers { each_shape, is_inside, shows_shape, small }

with test_tabs

fn print_height(tab: BrowserTab) -> F64 { tab.bounding_box(css(".picture")).height }

test "in a window of 1280 by 800, the print, its buttons and the shapes show without scrolling" {
  tab = open_tab("/?shape={each_shape().name}")
  for box in tab.bounding_boxes(css(".print, .toolbar button, [aria-label=Shape]")) {
    expect is_inside(box, BoundingBox { x: 0, y: 0, width: 1280, height: 800 })
  }
}

test "the page fits a phone" {
  tab = open_tab("/")
  tab.resize(340, 700)
  expect not tab.overflows_horizontally(css("html"))
  expect tab.bounding_box(css(".picture")).width > 280.0
}

test "on a phone nothing overflows, the print leaves room for the controls, and both files save" {
  set_time_limit(120s)
  shape = each_shape()
  tab = open_tab("/?loop=2&shape={shape.name}")
  tab.click("Pause")
  tab.resize(390, 800)
  expect not tab.overflows_horizontally(css("html")) and shows_shape(tab, shape)
  expect tab.bounding_box(css(".print")).height < 420.0
  tab.click("Save print")
  tab.click("Save GIF")
  expect becomes_true(30s, () => tab.downloads().size == 2)
}

test "on a phone held sideways, the print is no taller than the window" {
  shape = each_shape()
  tab = open_tab("/")
  tab.click("Pause")
  tab.resize(844, 390)
  tab.click(shape.label)
  expect 300.0 <= print_height(tab) <= 390.0 and shows_shape(tab, shape)
  for (width, height) in [(667, 375), (932, 430), (568, 320)] {
    tab.resize(width, height)
    expect print_height(tab) <= F64(height) and shows_shape(tab, shape)
  }
}

// The heights are in pixels, for Classic, Square, Tall and Wide.
test "on an upright phone, and in a window that's 600 tall or more, the print keeps its size" {
  shape = each_shape()
  tab = open_tab("/?shape={shape.name}")
  tab.click("Pause")
  for (width, height, by_shape) in [
    (1366, 768, [644.0, 644.0, 644.0, 434.7]),
    (932, 600, [410.0, 476.0, 476.0, 276.8]),
    (844, 600, [506.7, 524.0, 533.3, 342.0]),
    (390, 844, [298.3, 358.0, 422.0, 201.4]),
    (375, 553, [285.8, 343.0, 533.3, 192.9]),
    (320, 568, [240.0, 284.0, 284.0, 162.0]),
  ] {
    tab.resize(width, height)
    expect (print_height(tab) - by_shape[Int(shape)]).abs() < 0.1
  }
}

test "on an upright phone, the print stays in view while the controls scroll under it" {
  tab = open_tab("/?shape={each_shape().name}")
  tab.click("Pause")
  tab.resize(390, 844)
  before = tab.bounding_box("Regrow").y
  tab.scroll_by(css(".masthead"), 0.0, 600.0)
  expect (before - tab.bounding_box("Regrow").y).round() == 600.0
  expect tab.bounding_box(css(".print")).y == 0.0
}

// The page is rearranged at a width of 896, and for a window that's over 1.5 times as tall as wide.
test "in any window, the whole print can be scrolled into view, and is as large as there's room for" {
  set_time_limit(240s)
  shape = each_shape()
  tab = open_tab("{small}&shape={shape.name}")
  tab.click("Pause")
  for width in [320, 375, 568, 895, 896, 2560] {
    for height in [300, 390, 450, 480, 481, 530, 600] {
      tab.resize(width, height)
      tab.hover(css(".masthead"))
      tab.scroll_by(css(".masthead"), 0.0, tab.bounding_box(css(".print")).y.floor())
      picture = tab.bounding_box(css(".picture"))
      window = BoundingBox { x: 0, y: 0, width: F64(width), height: F64(height) }
      expect is_inside(picture, window) and shows_shape(tab, shape)

      // The mat takes up to 20 pixels. An upright phone's print leaves room for the controls, and
      // one that's over 435 tall may leave room for its buttons.
      easel = tab.bounding_box(css(".toolbar"))
      spare = min(window.height - picture.height, easel.width - picture.width)
      expect spare < 20.1 or 3 * width < 2 * height or picture.height > 435.0
    }
  }
}
