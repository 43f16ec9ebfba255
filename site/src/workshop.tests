// How the design is kept in the address: opening a link, reloading and going Back.
import test_tabs { css, open_tab }
import ./helpers { drawn, frame, shows_shape, small }

with test_tabs

test "a reload keeps the machine, and Back undoes a change" {
  tab = open_tab(small)
  first = frame(tab)
  tab.click("Regrow")
  second = frame(tab)
  expect second != first and drawn(tab, "Scoop") == 1

  // Choosing what's already chosen leaves nothing to undo.
  tab.click("Shower")
  tab.reload()
  expect frame(tab) == second
  tab.back()
  expect frame(tab) == first and tab.address() == small
}

test "a damaged link keeps what can be read of it" {
  tab = open_tab("/?parts=boot-kettle-boot-boot&loop=99&crowd=mist&inks=&no=-4")
  expect drawn(tab, "Boot") == 3
  tab.click("Drizzle")
  expect tab.address() == "/?parts=boot-boot-boot&loop=4&crowd=drizzle&inks=fairground&no=5"
  tab.visit("/?parts=boot-boot")
  expect drawn(tab, "Boot") == 1 and drawn(tab, "Scoop") == 1
}

test "a length that's written any other way opens at 4 seconds" {
  tab = open_tab("/?loop={each("2.25", "2,5", "2.50", "3.0", "1.5", "8.5")}")
  expect tab.value("Loop length") == "4" and tab.texts(css("#loop-note")) == ["4 seconds"]
  expect tab.texts(css(".facts"))[0].ends_with(" of 4 seconds")
}

test "an unreadable shape is Classic, a surprise keeps the shape, and Back undoes both" {
  tab = open_tab("/?parts=scoop-seesaw-wheel&loop=4&crowd=mist&inks=midnight&no=5&shape=round")
  first = frame(tab)
  expect shows_shape(tab, :classic)

  tab.click("Wide")
  expect shows_shape(tab, :wide) and tab.texts(css(".name")) == ["The Patented Trickle Escort"]
  tab.click("Surprise me")
  expect shows_shape(tab, :wide)
  tab.back()
  tab.back()
  expect shows_shape(tab, :classic) and frame(tab) == first
}
