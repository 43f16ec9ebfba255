import test_tabs { BrowserTab, css, open_tab }
import ./helpers { drop_count, each_shape, is_inside, small }
import ./layout { lay_out }
import ./svg_file { Element, is_same_pose, read_pose }

with test_tabs

// The page has the same paths in the same order, in the same inks, and no others.
fn has_same_shapes(tab: BrowserTab, shown: Str, saved: Element) {
  selectors = List.filled_by(saved.all("path").size, i => {
    path = saved.all("path")[i]
    attributes =
      ["d", "fill", "stroke", "stroke-width"].map(name => "[{name}='{path.attribute(name)}']")
    "{shown} > :nth-child({i + 1}){attributes.join("")}"
  })

  expect tab.count(css("{shown} > *")) == selectors.size
  expect tab.count(css(selectors.join(", "))) == selectors.size
}

fn is_same_piece(tab: BrowserTab, shown: Str, saved: Element, now: Int) {
  has_same_shapes(tab, shown, saved)
  transform = tab.attribute(css(shown), "transform") else "translate(0 0) rotate(0) scale(1)"
  expect is_same_pose(read_pose(transform), saved.poses([now])[0])
}

fn has_same_attributes(tab: BrowserTab, shown: Str, saved: Element, names: [Str]) {
  for name in names {
    expect tab.attribute(css(shown), name) == saved.attribute(name)
  }
}

// The page and the saved file are drawn by different code.
test "the saved file shows just what the page does, in each set of inks and each shape" {
  set_time_limit(120s)
  (link, now) = each(
    ("/?parts=scoop-seesaw-wheel&loop=4&crowd=shower&inks=midnight&no=5", 250),
    ("/?parts=screw-umbrella-boot&loop=2&crowd=downpour&inks=blueprint&no=77", 1150),
    ("/?parts=boot-scoop-screw&loop=8&crowd=drizzle&inks=sherbet&no=9999", 7950),
    ("/?parts=wheel-umbrella-seesaw&loop=3&crowd=mist&inks=fairground&no=1", 1600),
    ("/?parts=scoop-screw-boot&loop=2&crowd=drizzle&inks=sherbet&no=2&shape=square", 500),
    ("/?parts=scoop-seesaw-wheel&loop=2&crowd=mist&inks=midnight&no=5&shape=tall", 1000),
    ("/?parts=umbrella-boot-wheel&loop=3&crowd=mist&inks=blueprint&no=8&shape=wide", 2950),
    ("/?parts=wheel-screw-scoop&loop=2.5&crowd=shower&inks=sherbet&no=3", 2450),
  )
  tab = open_tab(link)
  tab.type("Moment in the loop", "{now}")
  tab.click("Save print")
  [download] = tab.downloads() else panic("there should be one file")
  file = svg_file.parse(download.text())
  expect file.tag == "svg" and file.attribute("xmlns") == "http://www.w3.org/2000/svg"
  has_same_attributes(tab, ".picture", file, ["viewBox"])

  // The page gets these from its style sheet, and dotted lines don't show without them.
  expect file.attribute("stroke-linecap") == "round"
    and file.attribute("stroke-linejoin") == "round"

  (figures, drops) = (tab.count(css(".picture > .figure")), drop_count(tab))
  expect file.children.size == figures + drops + 1
  for i, figure in file.children[..figures] {
    shown = ".picture > :nth-child({i + 1})"
    has_same_attributes(tab, shown, figure, ["transform"])
    expect tab.count(css("{shown} > g > g")) == figure.children.size
    for j, piece in figure.children {
      is_same_piece(tab, "{shown} > g > :nth-child({j + 1})", piece, now)
    }
  }

  for i, drop in file.children[figures..figures + drops] {
    is_same_piece(tab, ".drop:nth-child({i + 1})", drop, now)
  }

  caption = file.children[figures + drops]
  has_same_attributes(tab, ".picture > :last-child", caption, [
    "transform", "fill", "font-family", "text-anchor",
  ])
  expect tab.texts(css(".name, .facts")) == caption.children.map(line => line.text)
  for i, shown in [".name", ".facts"] {
    has_same_attributes(tab, shown, caption.children[i], ["y", "font-size", "font-style"])
  }
}

test "each part on the print has the number that the tray gives it" {
  tab = open_tab(small)
  expect tab.texts(css(".tile span")) == ["1 Scoop", "2 Seesaw", "3 Bucket wheel"]
  expect tab.texts(css(".numbers text")) == ["1", "2", "3"]
  stations = lay_out([:scoop, :seesaw, :wheel], 5, :classic).stations
  for i, name in ["Scoop", "Seesaw", "Bucket wheel"] {
    station = stations.first_where(it => it.label() == name) else panic("a part is missing")
    badge = tab.attribute(css(".numbers > :nth-child({i + 1})"), "transform") else ""
    expect read_pose(badge).at.distance(station.base()) < 0.01
  }
}

// No name is longer than this machine's.
test "the caption fits its band, with a margin at each side" {
  shape = each_shape()
  tab = open_tab("/?parts=boot-boot-boot&loop=8&crowd=downpour&no=9920&shape={shape.name}")
  expect tab.texts(css(".name")) == ["The Improbable Raindrop Persuader"]
  band = tab.bounding_box(css("[data-name='Ground'] path:first-child"))
  for line in tab.bounding_boxes(css(".name, .facts")) {
    expect is_inside(line, band, margin: band.width / 20.0)
  }
}

test "so does the longest small print, which has a half second in it" {
  scoops = List.filled(12, "scoop").join("-")
  tab = open_tab("/?parts={scoops}&loop=2.5&crowd=downpour&no=9990&shape=tall")
  expect tab.texts(css(".facts")) == ["No. 9990 · 48 drops · once round in 24 loops of 2.5 seconds"]
  band = tab.bounding_box(css("[data-name='Ground'] path:first-child"))
  expect is_inside(tab.bounding_box(css(".facts")), band, margin: band.width / 20.0)
}
