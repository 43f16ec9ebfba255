import test_tabs { css, open_tab, wait }
import ./helpers { drawn, drop_count, drop_poses, frame, small }

with test_tabs

test "the page opens on a running machine with one part of each kind" {
  tab = open_tab("/")
  for name in ["Lift", "Scoop", "Seesaw", "Bucket wheel", "Screw", "Umbrella", "Boot"] {
    expect drawn(tab, name) == 1
  }

  before = drop_poses(tab)
  wait(200ms)
  expect drop_poses(tab) != before and drop_count(tab) == before.size
}

test "crowding adds drops and trimmings to the same layout" {
  tab = open_tab(small)
  (layout, loops) = (frame(tab), drop_count(tab) / 3)
  tab.click("Mist")
  expect tab.texts(css("#crowd-note")) == ["1 drop in each loop"]
  expect drop_count(tab) == loops and drawn(tab, "Tulip") == 0
  tab.click("Downpour")
  expect drop_count(tab) == 4 * loops and drawn(tab, "Tulip") > 0
  expect tab.texts(css(".facts"))
    == ["No. 5 · {4 * loops} drops · once round in {loops} loops of 4 seconds"]
  expect frame(tab) == layout
}

test "a new loop length retimes the same layout" {
  tab = open_tab(small)
  layout = frame(tab)
  tab.type("Loop length", "7")
  expect tab.texts(css("#loop-note")) == ["7 seconds"]
  expect tab.texts(css("#crowd-note")) == ["6 drops in each loop"]
  drops = drop_count(tab)
  expect tab.texts(css(".facts"))
    == ["No. 5 · {drops} drops · once round in {drops / 6} loops of 7 seconds"]
  expect frame(tab) == layout
}

test "a reload keeps the machine, and Back undoes a change" {
  tab = open_tab(small)
  first = frame(tab)
  tab.click("Regrow")
  second = frame(tab)
  expect second != first and drawn(tab, "Scoop") == 1

  // Choosing what's already chosen leaves nothing to undo.
  tab.click("Shower")
  tab.reload()
  expect frame(tab) == second
  tab.back()
  expect frame(tab) == first and tab.address() == small
}

test "a damaged link keeps what can be read of it" {
  tab = open_tab("/?parts=boot-kettle-boot-boot&loop=99&crowd=mist&inks=&no=-4")
  expect drawn(tab, "Boot") == 3
  tab.click("Drizzle")
  expect tab.address() == "/?parts=boot-boot-boot&loop=4&crowd=drizzle&inks=fairground&no=5"
  tab.visit("/?parts=boot-boot")
  expect drawn(tab, "Boot") == 1 and drawn(tab, "Scoop") == 1
}

test "a surprise draws the parts that it lists" {
  tab = open_tab(small)
  tab.click("Surprise me")
  listed = tab.texts(css(".tile span"))
  expect listed.size >= 4
  for name in ["Scoop", "Seesaw", "Bucket wheel", "Screw", "Umbrella", "Boot"] {
    expect drawn(tab, name) == listed.count(text => text.ends_with(name))
  }
}

test "other inks recolor the print, and one drop in each loop keeps a color of its own" {
  tab = open_tab(small)
  loops = drop_count(tab) / 3
  expect tab.count(css(".drop [fill='#ff8fb8']")) == loops
  tab.click("Midnight")
  expect tab.count(css(".drop [fill='#fff27a']")) == loops
  expect tab.count(css(".drop [fill='#5fe6ff']")) == 2 * loops
}

test "the page fits a phone" {
  tab = open_tab("/")
  tab.resize(340, 700)
  expect not tab.overflows_horizontally(css("html"))
  expect tab.bounding_box(css(".picture")).width > 280.0
}

test "pressing things at random never breaks the page" {
  set_time_limit(180s)
  tab = open_tab(small)
  tab.set_frame_rate(2)
  tab.run_random_steps(30)
}
