import test_tabs { BrowserTab, css, open_tab, role }
import ./helpers { drawn, small }

with test_tabs

fn column(tab: BrowserTab, number: Int) -> List<Text> {
  tab.texts(css("tbody tr > :nth-child({number})")).filter(text => text != "")
}

fn times(tab: BrowserTab, number: Int) -> List<Int> {
  column(tab, number)
    .map(text => text.replace(".", "").replace(" s", "").to_int() else panic("not a time"))
}

test "the rows add up to whole loops, and each cup that's listed is drawn" {
  tab = open_tab(small)
  expect column(tab, 1) == ["Lift", "1. Scoop", "2. Seesaw", "3. Bucket wheel"]
  expect tab.texts(role(:columnheader)) == [
    "Part",
    "Takes the drop at",
    "Holds it for",
    "Trip to the next part",
    "Would be early by",
    "So it gets",
  ]

  next_parts = ["1. Scoop", "2. Seesaw", "3. Bucket wheel", "the lift"]
  var cups_seen = 0
  for length in [2, 5, 8] {
    tab.type("Loop length", "{length}")
    (takes, holds, travels, early) = (times(tab, 2), times(tab, 3), times(tab, 4), times(tab, 5))
    expect holds[1..] == [500, 650, 2150]

    var clock = 0
    for i, remedy in column(tab, 6) {
      expect takes[i] == clock and clock % 500 == 0
      expect (remedy == "A longer chute") == (0 < early[i] < 800)
      expect (remedy == "A waiting cup over {next_parts[i]}") == (early[i] >= 800)
      clock += holds[i] + travels[i] + early[i]
    }

    expect clock % (length * 1000) == 0
    expect tab.texts(css("#total")) == [
      "One drop’s journey takes {clock / 1000}.000 s, which is exactly {clock / 1000 / length} loops.",
    ]
    expect drawn(tab, "Waiting cup") == early.count(time => time >= 800)
    cups_seen += drawn(tab, "Waiting cup")
  }

  expect cups_seen > 0
}

test "a cup's row names the part that it hangs over" {
  tab = open_tab(small)
  expect column(tab, 6)
    == ["A longer chute", "A waiting cup over 2. Seesaw", "A longer chute", "A longer chute"]
  tab.visit("/?parts=scoop-seesaw-wheel&loop=6&no=5")
  expect column(tab, 6).last() == "A waiting cup over the lift"
}

test "a drop that's exactly on time gets nothing" {
  tab = open_tab("/?no=371")
  expect tab.texts(css("tbody tr", showing: "4. Screw"))
    == ["4. Screw 22.500 s 2.000 s 2.500 s 0.000 s Nothing"]
  expect column(tab, 6).filter(remedy => remedy != "A longer chute") == ["Nothing"]
  expect column(tab, 6).size == 7
  expect tab.texts(css("#total"))
    == ["One drop’s journey takes 36.000 s, which is exactly 9 loops."]
}

// `texts` gives a cell's words even if they're cut off.
fn is_whole(tab: BrowserTab) {
  for box in [css("th, td"), css(".data-table"), css("html")] {
    expect not tab.overflows_horizontally(box)
  }
}

test "the opening machine's rows are whole on a computer" {
  tab = open_tab("/")
  tab.click("Pause")
  for (width, height) in [(900, 700), (1024, 768), (1366, 768), (1920, 1080)] {
    tab.resize(width, height)
    expect column(tab, 1)[1] == "1. Scoop"
    expect column(tab, 6)
      == ["A longer chute", "A waiting cup over 2. Bucket wheel"]
        + List<Text>.filled(5, "A longer chute")
    is_whole(tab)
  }
}

test "so are a full machine's, on a phone too" {
  six = "scoop-wheel-seesaw-screw-umbrella-boot"
  tab = open_tab("/?parts={six}-{six}&loop=8&no=2")
  tab.click("Pause")
  for (width, height) in [(1366, 768), (844, 390), (320, 568)] {
    tab.resize(width, height)
    expect tab.texts(css("tbody tr", showing: "59.500 s"))
      == ["10. Screw 59.500 s 2.000 s 1.928 s 1.072 s A waiting cup over 11. Umbrella"]
    expect column(tab, 6).size == 13 and tab.count(css("td"), showing: "A waiting cup") == 6
    is_whole(tab)
  }
}
