// How the design is kept in the address: opening a link, reloading and going Back.
import test_tabs { BrowserTab, css, open_tab, role }
import ./helpers { drawn, frame, shows_shape, small }
import ./print_shape { PrintShape }

with test_tabs

test "a reload keeps the machine, and Back undoes a change" {
  tab = open_tab(small)
  first = frame(tab)
  tab.click("Regrow")
  second = frame(tab)
  expect second != first and drawn(tab, "Scoop") == 1

  // Choosing what's already chosen leaves nothing to undo.
  tab.click("Shower")
  tab.reload()
  expect frame(tab) == second
  tab.back()
  expect frame(tab) == first and tab.address() == small
}

fn shows_print(tab: BrowserTab, shape: PrintShape, inks: Str, facts: Str) {
  expect shows_shape(tab, shape) and tab.texts(css(".facts")) == [facts]
  expect tab.attribute(inks, "aria-pressed") == "true"
}

test "Forward makes the changes again, one at a time" {
  tab = open_tab("/?parts=scoop-seesaw-wheel")
  tab.click("Tall")
  tab.click("Midnight")
  tab.back()
  tab.back()
  shows_print(tab, :classic, "Fairground", "No. 5 · 15 drops · once round in 5 loops of 4 seconds")
  for inks in ["Fairground", "Midnight"] {
    tab.forward()
    shows_print(tab, :tall, inks, "No. 5 · 18 drops · once round in 6 loops of 4 seconds")
  }
}

test "swapping a part for its own kind leaves nothing to undo" {
  tab = open_tab("/?parts=scoop-seesaw-wheel")
  tab.click("Mist")
  tab.click("Part 2: Seesaw")
  tab.click(role(:menuitemradio, "Seesaw"))
  tab.back()
  expect tab.address() == "/?parts=scoop-seesaw-wheel"
}

test "a link may have twelve parts, not counting those that can't be read" {
  twelve = List.filled(12, "boot").join("-")
  tab = open_tab("/?parts={twelve}-boot")
  expect tab.texts(css(".tile span"))
    == ["1 Scoop", "2 Bucket wheel", "3 Seesaw", "4 Screw", "5 Umbrella", "6 Boot"]
  tab.visit("/?parts={twelve}-kettle")
  expect drawn(tab, "Boot") == 12 and tab.is_visible("The machine is full")
}

test "a number that's out of range opens No. 5, and of two numbers the first counts" {
  (link, number) = each(("/?no=0", 5), ("/?no=10000", 5), ("/?no=7&no=8", 7))
  expect open_tab(link).texts(css(".facts"))[0].starts_with("No. {number} · ")
}

test "a damaged link keeps what can be read of it" {
  tab = open_tab("/?parts=boot-kettle-boot-boot&loop=99&crowd=mist&inks=&no=-4")
  expect drawn(tab, "Boot") == 3
  tab.click("Drizzle")
  expect tab.address() == "/?parts=boot-boot-boot&loop=4&crowd=drizzle&inks=fairground&no=5"
  tab.visit("/?parts=boot-boot")
  expect drawn(tab, "Boot") == 1 and drawn(tab, "Scoop") == 1
}

test "a length that's written any other way opens at 4 seconds" {
  tab = open_tab("/?loop={each("2.25", "2,5", "2.50", "3.0", "1.5", "8.5")}")
  expect tab.value("Loop length") == "4" and tab.texts(css("#loop-note")) == ["4 seconds"]
  expect tab.texts(css(".facts"))[0].ends_with(" of 4 seconds")
}

test "an unreadable shape is Classic, a surprise keeps the shape, and Back undoes both" {
  tab = open_tab("/?parts=scoop-seesaw-wheel&loop=4&crowd=mist&inks=midnight&no=5&shape=round")
  first = frame(tab)
  expect shows_shape(tab, :classic)

  tab.click("Wide")
  expect shows_shape(tab, :wide) and tab.texts(css(".name")) == ["The Patented Trickle Escort"]
  tab.click("Surprise me")
  expect shows_shape(tab, :wide)
  tab.back()
  tab.back()
  expect shows_shape(tab, :classic) and frame(tab) == first
}
