// Everything that a person chooses, and how it's written in the page's address.
import random
import ./drizzle { Crowd }
import ./inks { Palette }
import ./layout { fewest_parts, most_parts }
import ./loop_length { LoopLength }
import ./print_shape { PrintShape }
import ./station { Kind }

pub const seed_count = 9999

pub type Handful = List<Kind> where fewest_parts <= it.size <= most_parts
pub type Seed = Int where 1 <= it <= seed_count

pub data Design {
  parts: Handful = [:scoop, :wheel, :seesaw, :screw, :umbrella, :boot],
  length: LoopLength = LoopLength.whole(4),
  crowd: Crowd = :shower,
  palette: Palette = :fairground,
  seed: Seed = 5,
  shape: PrintShape = :classic,
}

// Parts are drawn from a bag with two of each kind, so that no one kind takes over.
pub fn surprise(seed: Seed, shape: PrintShape) -> Design {
  var rng = random.new(seed)
  count = 4 + rng.below(6)
  Design {
    parts: rng.sample(Kind.all[..] + Kind.all, count),
    length: LoopLength.whole(3 + rng.below(6)),
    crowd: Crowd.all[1 + rng.below(3)],
    palette: Palette.all[rng.below(Palette.all.size)],
    seed,
    shape,
  }
}

pub fn Design.link(self) -> Href {
  parts = @parts.map(kind => kind.name).join("-")
  link: Href =
    "?parts={parts}&loop={@length.text()}&crowd={@crowd.name}&inks={@palette.name}&no={@seed}"
  if @shape.written_name() is some(name) { "{link}&shape={name}" } else { link }
}

// `field` looks a name up in an address. That may have been cut short or typed by hand, so whatever
// can't be read keeps its usual value.
pub fn from_link(field: fn(Str) -> Text) -> Design {
  usual = Design {}
  kinds = field("parts").split('-').list().filter_map(name => Kind.from_name(name))
  Design {
    parts: Handful.of(kinds) else usual.parts,
    length: LoopLength.read(field("loop")) else usual.length,
    crowd: Crowd.from_name(field("crowd")) else usual.crowd,
    palette: Palette.from_name(field("inks")) else usual.palette,
    seed: Seed.of(field("no").to_int() else 0) else usual.seed,
    shape: PrintShape.from_name(field("shape")) else usual.shape,
  }
}

const tempers: List<Text> = [
  "Patient", "Needless", "Tireless", "Improbable", "Punctual", "Dignified", "Fretful", "Obliging",
  "Solemn", "Giddy", "Patented",
]

const waters: List<Text> = [
  "Puddle", "Dewdrop", "Mizzle", "Trickle", "Raindrop", "Dribble", "Gutter",
]

const trades: List<Text> = [
  "Hoist", "Juggler", "Persuader", "Exerciser", "Engine", "Returner", "Mill", "Shuffler", "Delayer",
  "Escort", "Circus", "Botherer", "Organ",
]

// Swapping any one part gives the machine a new name.
pub fn Design.title(self) -> Text {
  var number: Int = @seed
  for kind in @parts { number = number * 6 + Int(kind) }
  "The {tempers[number % tempers.size]} {waters[number % waters.size]} {trades[number % trades.size]}"
}

pub fn Design.file_name(self, extension: Str) -> Text {
  ending = if @shape.written_name() is some(name) { "-{name}" } else { "" }
  "{@title().lower_ascii().replace(" ", "-")}{ending}.{extension}"
}
