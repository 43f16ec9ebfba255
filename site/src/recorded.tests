// People keep links and saved files, so a link has to go on drawing the machine that it drew when
// it was shared, and saving the same print. The answers here were recorded from the page.
//
// NEVER RECORD THEM AGAIN. If a change alters one, it has broken those links. Give new links a
// field that asks for the new ways instead.
import crc
import test_tabs { css, open_tab }
import ./backdrop
import ./design { seed_count, surprise }
import ./figure { circle, pair }
import ./geometry { xy }
import ./helpers { drop_count, frame, machine_of, read_link, small, still_paths }
import ./layout { lay_out }
import ./poster
import ./scenery

// "Copy link" gives a bare address until something has been chosen.
test "a link with no fields keeps its design" {
  expect "{read_link("").link()}"
    == "?parts=scoop-wheel-seesaw-screw-umbrella-boot&loop=4&crowd=shower&inks=fairground&no=5"
}

test "a surprise picks the same whole lengths that it always has" {
  surprises = List.filled_by(seed_count, i => surprise(i + 1, :classic))
  expect Set.of(surprises.map(design => design.length.time())).size == 6
  expect surprises.all(design => design.length.is_whole() and design.length.time() >= 3000)
  expect crc.crc32(0, surprises.map(design => "{design.link()}").join(" ")).hex(8) == "ef3f3d72"
}

// All that makes a link's machine the one that it is. How each part is drawn is free to change.
fn describe(link: Str) -> List<Text> {
  design = read_link(link)
  machine = machine_of(design)
  var lines: List<Text> = [
    "{design.title()}, in {design.palette.name}, framed by {machine.layout.frame.view_box()}",
    "drops at {machine.drizzle.rhythm.map(time => "{time}").join(" ")} of {machine.loop_time()}",
  ]
  for i, stage in machine.stages() {
    (station, flight) = (machine.layout.stations[i], machine.layout.routes[i].flight)
    lines.extend([
      "{station.label()} at {pair(station.inlet)} facing {station.facing}, from {stage.start} for {stage.trip.delay}",
      "arc to {pair(flight.to)}, chute of {machine.chutes[i].length().round()}, wait of {stage.remedy.cup_time()}, until {stage.end}",
    ])
  }

  trimmings = scenery.scatter(machine.layout, design.crowd, design.seed)
  lines + trimmings.map(figure => "{figure.name} at {figure.placement.transform()}")
}

test "a small machine's link keeps its name, layout, timing and scenery" {
  expect describe("?parts=scoop-seesaw-wheel&loop=4&crowd=mist&inks=midnight&no=5") == [
    "The Patented Trickle Escort, in midnight, framed by -184.3 -168.0 1142.9 952.4",
    "drops at 0 of 4000",
    "Lift at 0 526.83 facing -1, from 0 for 5359",
    "arc to 2.89 25.99, chute of 223, wait of 0, until 7500",
    "Scoop at 200.04 149.79 facing 1, from 7500 for 500",
    "arc to 543.5 45.17, chute of 299, wait of 1515, until 12500",
    "Seesaw at 832.29 180.15 facing -1, from 12500 for 650",
    "arc to 647.91 291.93, chute of 263, wait of 0, until 15500",
    "Bucket wheel at 434.35 415.22 facing -1, from 15500 for 2150",
    "arc to 196.63 407.1, chute of 253, wait of 0, until 20000",
    "Loop dial at translate(315.98 583.94) scale(0.755 0.755)",
    "Cloud at translate(333.84 -58.3) scale(-0.8261 0.8261)",
  ]
}

test "so does its link with a shape" {
  expect describe("?parts=scoop-seesaw-wheel&loop=4&crowd=mist&inks=midnight&no=5&shape=tall") == [
    "The Patented Trickle Escort, in midnight, framed by -175.9 -266.7 862.1 1532.7",
    "drops at 0 of 4000",
    "Lift at 0 926.43 facing -1, from 0 for 7862",
    "arc to 18.19 57.14, chute of 209, wait of 0, until 10000",
    "Scoop at 194.62 190.23 facing 1, from 10000 for 500",
    "arc to 619.09 187.69, chute of 269, wait of 1915, until 15500",
    "Seesaw at 362.15 336.06 facing 1, from 15500 for 650",
    "arc to 638.41 656.81, chute of 282, wait of 0, until 19000",
    "Bucket wheel at 448.76 798.9 facing -1, from 19000 for 2150",
    "arc to 211.04 790.78, chute of 328, wait of 0, until 24000",
    "Loop dial at translate(330.39 1007.89) scale(0.7183 0.7183)",
    "Cloud at translate(76.25 198.2) scale(-0.786 0.786)",
  ]
}

fn fingerprint(link: Str) -> Text { crc.crc32(0, describe(link).join("\n")).hex(8) }

test fingerprint {
  ""               => "fd68670a"
  "?parts=scoop-seesaw-wheel&loop=4&crowd=shower&inks=fairground&no=5" => "d128f166"
  "?parts=scoop-scoop-scoop&loop=2&crowd=downpour&inks=blueprint&no=1" => "7d576a7e"
  "?parts=screw-screw-screw&loop=8&crowd=drizzle&inks=sherbet&no=9999" => "a6145fa4"
  "?parts=boot-umbrella-boot-umbrella&loop=7&crowd=shower&no=404" => "637eea40"
  "?parts=boot-kettle-boot-boot&loop=99&crowd=mist&inks=&no=-4" => "fb7aa84f"
  "?shape=round"   => "fd68670a"
  "?shape=classic" => "fd68670a"
  "?shape=square"  => "ebdb5703"
  "?shape=tall"    => "11829d61"
  "?shape=wide"    => "75251662"
}

// Some changes to the search move only a few machines, so this sums up twelve of one size. Half of
// them have just one kind of part.
fn fingerprint_of_size(size: Size, more_fields: Str = "") -> Text {
  names = ["scoop", "seesaw", "wheel", "screw", "umbrella", "boot"]
  crowds = ["mist", "drizzle", "shower", "downpour"]
  prints = List.filled_by(12, n => {
    parts = List.filled_by(size, i => names[(n + n / 6 * (i * n + i * i / 2)) % 6]).join("-")
    fingerprint(
      "?parts={parts}&loop={2 + (n + size) % 7}&crowd={crowds[n % 4]}&no={size + 811 * n}{more_fields}"
    )
  })

  crc.crc32(0, prints.join(" ")).hex(8)
}

test fingerprint_of_size {
  3  => "880f5a8a"
  4  => "cba2633c"
  5  => "1de75af1"
  6  => "c010611a"
  7  => "a123c545"
  8  => "5fa4e1db"
  9  => "2ae34b9b"
  10 => "7606f894"
  11 => "d8c60280"
  12 => "724be786"
}

fn fingerprint_of_shape(shape: Str, size: Size) -> Text {
  fingerprint_of_size(size, more_fields: "&shape={shape}")
}

test fingerprint_of_shape {
  "square", 3  => "7feb50be"
  "square", 4  => "2e7845ee"
  "square", 5  => "0a4b8678"
  "square", 6  => "a487f0cf"
  "square", 7  => "cab3ab30"
  "square", 8  => "080231a0"
  "square", 9  => "f1db6e28"
  "square", 10 => "7da5c521"
  "square", 11 => "c7793d04"
  "square", 12 => "645075a3"
  "tall", 3    => "5ffd202e"
  "tall", 4    => "f3c332e4"
  "tall", 5    => "e7476c6e"
  "tall", 6    => "956acdb7"
  "tall", 7    => "f4ded870"
  "tall", 8    => "7951a47c"
  "tall", 9    => "8cc81081"
  "tall", 10   => "63b952bf"
  "tall", 11   => "c7dd8328"
  "tall", 12   => "4e0bcf74"
  "wide", 3    => "2a9dc842"
  "wide", 4    => "fd4dab6f"
  "wide", 5    => "6e586cb2"
  "wide", 6    => "f6788b78"
  "wide", 7    => "94834535"
  "wide", 8    => "e4612b12"
  "wide", 9    => "8949695f"
  "wide", 10   => "a0b45303"
  "wide", 11   => "e2837c14"
  "wide", 12   => "e4f5203c"
}

// This sums up sixteen links of one length, with each crowd in each shape.
fn fingerprint_of_length(seconds: Str) -> Text {
  var prints = List<Text>()
  for shape in ["classic", "square", "tall", "wide"] {
    for crowd in ["mist", "drizzle", "shower", "downpour"] {
      prints.push(fingerprint("?loop={seconds}&crowd={crowd}&no={1 + prints.size}&shape={shape}"))
    }
  }

  crc.crc32(0, prints.join(" ")).hex(8)
}

test fingerprint_of_length {
  "2.5" => "2e819ebf"
  "3.5" => "8a73c390"
  "4.5" => "9dafd424"
  "5.5" => "d67f0410"
  "6.5" => "4c6a9581"
  "7.5" => "dcce9be8"
}

test "Classic's landscape is drawn as it always was" {
  layout = lay_out([:scoop, :seesaw, :wheel], 5, :classic)
  drawn = still_paths(backdrop.landscape(layout))
  expect drawn[..2] == ["M-600 0H600V1000H-600Z", circle(xy(-130, 430), 330)]
  expect drawn[2..9] == List.filled_by(7, stripe => "M-480 {520 + 36 * stripe}H220")
  expect drawn[9..] == ["M-600 830Q-420 720 -200 835Q-20 770 150 840Q400 700 600 800V920H-600Z"]
  expect still_paths(backdrop.ground(layout)) == ["M-600 910H600V1000H-600Z", "M-600 910H600"]
}

fn fingerprint_of_opening_print(seconds: Int) -> Text {
  chosen = read_link("?loop={seconds}")
  crc.crc32(0, poster.svg(chosen, machine_of(chosen))).hex(8)
}

test fingerprint_of_opening_print {
  2 => "83a1654d"
  3 => "1163429b"
  4 => "4ce97468"
  5 => "5dd2eafb"
  6 => "cd10a5be"
  7 => "355973b1"
  8 => "1ecc066d"
}

// The tests above run as native code. These show that a browser's arithmetic agrees with theirs.
test "the page draws a small machine's link as it always has" with test_tabs {
  tab = open_tab(small)
  expect frame(tab) == "-184.3 -168.0 1142.9 952.4" and drop_count(tab) == 15
  for (name, place) in [
    ("Lift", "translate(0 526.83) scale(-1 1)"),
    ("Scoop", "translate(200.04 149.79) scale(1 1)"),
    ("Waiting cup", "translate(832.29 180.15) scale(1 1)"),
    ("Seesaw", "translate(832.29 180.15) scale(-1 1)"),
    ("Bucket wheel", "translate(434.35 415.22) scale(-1 1)"),
    ("Loop dial", "translate(315.98 583.94) scale(0.755 0.755)"),
  ] {
    expect tab.attribute(css("[data-name='{name}']"), "transform") == place
  }
}

test "a link with a shape draws the machine that it first did" with test_tabs {
  tab = open_tab("/?shape=square")
  expect frame(tab) == "-205.6 -144.1 1562.4 1562.4"
  tab.visit("/?shape=tall")
  expect frame(tab) == "-204.1 -141.8 1091.5 1940.5"
  tab.visit("/?shape=wide")
  expect frame(tab) == "-216.7 -159.0 2224.5 1251.3"
}

test "a link with an unreadable shape draws its Classic machine" with test_tabs {
  tab = open_tab("/?parts=scoop-seesaw-wheel&loop=4&crowd=mist&inks=midnight&no=5&shape=round")
  expect frame(tab) == "-184.3 -168.0 1142.9 952.4"
  expect tab.has_text(css("#total"), "takes 20.000 s")
  row = tab.texts(css("tbody tr", showing: "1. Scoop"))
  expect row.size == 1 and row[0].ends_with("A waiting cup over 2. Seesaw")
}
