// People keep links, so a link has to go on drawing the machine that it drew when it was shared.
// The answers here were recorded from the page as it first landed. If a change alters one, it has
// broken those links. Don't record them again: give new links a field that asks for the new ways.
import crc
import ./figure { pair }
import ./layout { lay_out }
import ./machine { Machine }
import ./scenery

fn read_link(link: Str) -> Design {
  fields = link.replace("?", "")
  from_link(name => {
    Text(
      fields.split('&').list().filter_map(field => field.strip_prefix("{name}=")).first() else ""
    )
  })
}

test "a link holds the whole design" (design: Design) {
  expect read_link("{design.link()}") == design
}

// "Copy link" gives a bare address until something has been chosen.
test "a link with no fields keeps its design" {
  expect "{read_link("").link()}"
    == "?parts=scoop-wheel-seesaw-screw-umbrella-boot&loop=4&crowd=shower&inks=fairground&no=5"
}

// All that makes a link's machine the one that it is. How each part is drawn is free to change.
fn describe(link: Str) -> List<Text> {
  design = read_link(link)
  machine =
    Machine(lay_out(design.parts, design.seed, design.shape), design.loop_seconds, design.crowd)
  var lines: List<Text> = [
    "{design.title()}, in {design.palette.name}, framed by {machine.layout.frame.view_box()}",
    "drops at {machine.drizzle.rhythm.map(time => "{time}").join(" ")} of {machine.loop_time()}",
  ]
  for i, stage in machine.stages() {
    (station, flight) = (machine.layout.stations[i], machine.layout.routes[i].flight)
    lines.extend([
      "{station.label()} at {pair(station.inlet)} facing {station.facing}, from {stage.start} for {stage.trip.delay}",
      "arc to {pair(flight.to)}, chute of {machine.chutes[i].length().round()}, wait of {stage.remedy.cup_time()}, until {stage.end}",
    ])
  }

  trimmings = scenery.scatter(machine.layout, design.crowd, design.seed)
  lines + trimmings.map(figure => "{figure.name} at {figure.transform()}")
}

test "a small machine's link keeps its name, layout, timing and scenery" {
  expect describe("?parts=scoop-seesaw-wheel&loop=4&crowd=mist&inks=midnight&no=5") == [
    "The Patented Trickle Escort, in midnight, framed by -184.3 -168.0 1142.9 952.4",
    "drops at 0 of 4000",
    "Lift at 0 526.83 facing -1, from 0 for 5359",
    "arc to 2.89 25.99, chute of 223, wait of 0, until 7500",
    "Scoop at 200.04 149.79 facing 1, from 7500 for 500",
    "arc to 543.5 45.17, chute of 299, wait of 1515, until 12500",
    "Seesaw at 832.29 180.15 facing -1, from 12500 for 650",
    "arc to 647.91 291.93, chute of 263, wait of 0, until 15500",
    "Bucket wheel at 434.35 415.22 facing -1, from 15500 for 2150",
    "arc to 196.63 407.1, chute of 253, wait of 0, until 20000",
    "Loop dial at translate(315.98 583.94) scale(0.755 0.755)",
    "Cloud at translate(333.84 -58.3) scale(-0.8261 0.8261)",
  ]
}

fn fingerprint(link: Str) -> Text { crc.crc32(0, describe(link).join("\n")).hex(8) }

test fingerprint {
  "" => "fd68670a"
  "?parts=scoop-seesaw-wheel&loop=4&crowd=shower&inks=fairground&no=5" => "d128f166"
  "?parts=scoop-scoop-scoop&loop=2&crowd=downpour&inks=blueprint&no=1" => "7d576a7e"
  "?parts=screw-screw-screw&loop=8&crowd=drizzle&inks=sherbet&no=9999" => "a6145fa4"
  "?parts=boot-umbrella-boot-umbrella&loop=7&crowd=shower&no=404" => "637eea40"
  "?parts=boot-kettle-boot-boot&loop=99&crowd=mist&inks=&no=-4" => "fb7aa84f"
}

// Some changes to the search move only a few machines, so this sums up twelve of one size. Half of
// them have just one kind of part.
fn fingerprint_of_size(size: Size) -> Text {
  names = ["scoop", "seesaw", "wheel", "screw", "umbrella", "boot"]
  crowds = ["mist", "drizzle", "shower", "downpour"]
  prints = List.filled_by(12, n => {
    parts = List.filled_by(size, i => names[(n + n / 6 * (i * n + i * i / 2)) % 6]).join("-")
    fingerprint(
      "?parts={parts}&loop={2 + (n + size) % 7}&crowd={crowds[n % 4]}&no={size + 811 * n}"
    )
  })

  crc.crc32(0, prints.join(" ")).hex(8)
}

test fingerprint_of_size {
  3  => "880f5a8a"
  4  => "cba2633c"
  5  => "1de75af1"
  6  => "c010611a"
  7  => "a123c545"
  8  => "5fa4e1db"
  9  => "2ae34b9b"
  10 => "7606f894"
  11 => "d8c60280"
  12 => "724be786"
}
