import test_tabs { css, open_tab, wait }
import ./helpers { drawn, drop_count, drop_poses, is_inside, ratio_of, small }

with test_tabs

test "the page opens on a running machine with one part of each kind" {
  tab = open_tab("/")
  for name in ["Lift", "Scoop", "Seesaw", "Bucket wheel", "Screw", "Umbrella", "Boot"] {
    expect drawn(tab, name) == 1
  }

  before = drop_poses(tab)
  wait(200ms)
  expect drop_poses(tab) != before and drop_count(tab) == before.size
}

test "a print that's zoomed in still covers its frame after a change of shape" {
  tab = open_tab("{small}&shape=wide")
  tab.click("Pause")
  tab.click("Zoom in")
  for _ in 0..12 { tab.press_in(css(".zoomable-frame"), "right") }
  tab.click("Tall")
  wait(1s)
  (window, picture) = (tab.bounding_box(css(".zoomable-frame")), tab.bounding_box(css(".picture")))
  expect (window.width / window.height - ratio_of(:tall)).abs() < 0.001
  expect (picture.height - 2.0 * window.height).abs() < 1.0
    and is_inside(window, picture, margin: -1.0)
}

test "pressing things at random never breaks the page" {
  set_time_limit(180s)
  tab = open_tab(small)
  tab.set_frame_rate(2)
  tab.run_random_steps(30)
}
