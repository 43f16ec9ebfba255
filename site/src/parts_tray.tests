import test_tabs { BrowserTab, css, open_tab, role, wait }
import ./helpers { drawn, frame, small }

with test_tabs

fn listed(tab: BrowserTab) -> List<Text> { tab.texts(css(".tile span")) }

test "swapping a part regrows the machine, and swapping it back restores it" {
  tab = open_tab(small)
  (layout, name) = (frame(tab), tab.texts(css(".name")))
  tab.click("Part 2: Seesaw")
  tab.click(role(:menuitemradio, "Boot"))
  expect listed(tab) == ["1 Scoop", "2 Boot", "3 Bucket wheel"]
  expect drawn(tab, "Boot") == 1 and drawn(tab, "Seesaw") == 0
  expect frame(tab) != layout and tab.texts(css(".name")) != name
  expect tab.is_focused("Part 2: Boot")

  tab.click("Part 2: Boot")
  tab.click(role(:menuitemradio, "Seesaw"))
  expect frame(tab) == layout
}

test "parts can be added until the machine is full" {
  tab = open_tab("/?parts=scoop-scoop-scoop-scoop-scoop-wheel-wheel-wheel-wheel-wheel")
  expect tab.texts(css("#room-note")) == ["Room for 2 more"]
  tab.double_click("Add Screw")
  expect listed(tab)[9..] == ["10 Bucket wheel", "11 Screw", "12 Screw"]
    and drawn(tab, "Screw") == 2
  expect tab.is_disabled("Add Scoop") and tab.is_visible("The machine is full")
}

test "the shelf tells someone on the keyboard how long each part holds a drop" {
  tab = open_tab(small)
  tab.click("Pause")
  tab.focus("Surprise me")
  for tip in [
    "Scoop: holds a drop for 0.50 s",
    "Seesaw: holds a drop for 0.65 s",
    "Bucket wheel: holds a drop for 2.15 s",
    "Screw: holds a drop for 2.00 s",
    "Umbrella: holds a drop for 0.16 s",
    "Boot: holds a drop for 0.62 s",
  ] {
    tab.press("tab")
    wait(500ms)
    expect tab.texts(role(:tooltip)) == [tip]
  }
}

test "parts can be removed until three are left" {
  tab = open_tab("/?parts=scoop-boot-scoop-wheel")
  tab.click("Part 3: Scoop")
  tab.click("Remove")
  expect listed(tab) == ["1 Scoop", "2 Boot", "3 Bucket wheel"] and drawn(tab, "Scoop") == 1
  expect tab.is_focused("Part 3: Bucket wheel")
  tab.click("Part 1: Scoop")
  expect tab.is_disabled("A machine needs 3 parts")
}

test "a part can be moved, and a move that's given up changes nothing" {
  tab = open_tab(small)
  tab.press_in("Move Scoop", "space")
  tab.press("right")
  tab.press("escape")
  expect tab.address() == small

  tab.press_in("Move Scoop", "space")
  for key in ["right", "right", "space"] { tab.press(key) }
  expect listed(tab) == ["1 Seesaw", "2 Bucket wheel", "3 Scoop"]
}

fn handle(position: Int) -> Text { css(".tiles > li:nth-child({position + 1}) > :first-child") }

test "a part that's moved past another of its kind keeps the focus" {
  tab = open_tab("/?parts=scoop-boot-scoop-wheel")
  tab.press_in(handle(0), "space")
  for key in ["right", "right", "right", "space"] { tab.press(key) }
  expect listed(tab) == ["1 Boot", "2 Scoop", "3 Bucket wheel", "4 Scoop"]
  expect tab.is_focused(handle(3))
}

test "after any move by the keys, the parts are in their new order and the focus has gone along" {
  set_time_limit(120s)
  var names: List<Text> = ["Scoop", "Boot", "Scoop", "Scoop"]
  tab = open_tab("/?parts=scoop-boot-scoop-scoop")
  tab.click("Pause")
  from = each(0..4)
  for to in 0..4 {
    tab.press_in(handle(from), "space")
    for _ in 0..(to - from).abs() {
      tab.press(if to > from { "right" } else { "left" })
    }

    tab.press("space")
    moved = names.remove(from)
    names.insert(to, moved)
    expect listed(tab) == List.filled_by(4, i => "{i + 1} {names[i]}")
    expect tab.is_focused(handle(to))
  }
}

test "new parts make the machine sprout again, and new timing doesn't" {
  tab = open_tab(small)
  tab.click("Pause")
  wait(2s)
  tab.click("Mist")
  expect tab.count(css(".growing")) == 0
  tab.click("Add Boot")
  expect tab.count(css(".growing")) == 1 and tab.count(css(".numbers text")) == 4
}

test "on a narrow phone, each tile's number and name stay within its width" {
  tab = open_tab("/?parts={List.filled(12, "wheel").join("-")}")
  tab.click("Pause")
  for (width, height) in [(320, 568), (344, 882)] {
    tab.resize(width, height)
    expect listed(tab) == List.filled_by(12, i => "{i + 1} Bucket wheel")
    names = tab.bounding_boxes(css(".tile span"))
    for i, tile in tab.bounding_boxes(css(".tile")) {
      expect tile.x <= names[i].x and names[i].x + names[i].width <= tile.x + tile.width
    }
  }
}

test "a part whose name takes two lines can be dragged to another row" {
  tab = open_tab("/?parts=wheel-scoop-boot-screw-seesaw-umbrella")
  tab.click("Pause")
  tab.resize(320, 900)
  tab.drag("Move Bucket wheel", "Part 6: Umbrella")
  expect listed(tab) == ["1 Scoop", "2 Boot", "3 Screw", "4 Seesaw", "5 Umbrella", "6 Bucket wheel"]
}
