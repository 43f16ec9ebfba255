// The machine that's on show. Its design is kept only in the address, so a link shares it, a reload
// keeps it, and Back undoes a change.
import router
import ./design { Design, Handful, Seed, seed_count }
import ./drizzle { Crowd }
import ./inks { Palette }
import ./layout { lay_out }
import ./loop_length { LoopLength }
import ./machine { Machine }
import ./print_shape { PrintShape }
import ./scene
import ./station { Kind }

pub live chosen = design.from_link(name => router.query(name) else "")

// The layout is slow to find, so it follows only these three.
pub live parts = @chosen.parts
live seed = @chosen.seed
pub live shape = @chosen.shape
live grown = lay_out(@parts, @seed, @shape)
pub live layout_key = "{@seed} {@shape.name} {@parts.map(kind => kind.name).join(" ")}"

pub live built = Machine(@grown, @chosen.length, @chosen.crowd)
pub live figures = scene.figures(@built, @chosen.crowd, @seed)

// Changes that share a `gesture` are undone together.
fn choose(next: Design, gesture: Str = "") {
  if next != @chosen { router.step(next.link(), name: gesture) }
}

// A change that would leave too many parts or too few is ignored.
fn choose_parts(take kinds: List<Kind>) {
  choose(Design { ..@chosen, parts: Handful.of(kinds) else return })
}

pub fn add(kind: Kind) { choose_parts(@parts + [kind]) }
pub fn remove(position: Size) { choose_parts(without(position)) }

pub fn swap(position: Size, kind: Kind) {
  choose_parts(@parts[..position] + [kind] + @parts[position + 1..])
}

pub fn move(from: Size, to: Size) {
  var kinds = without(from)
  kinds.insert(to, @parts[from])
  choose_parts(kinds)
}

fn without(position: Size) -> List<Kind> { @parts[..position] + @parts[position + 1..] }

pub fn set_loop(length: LoopLength) { choose(Design { ..@chosen, length }, gesture: "loop") }

pub fn set_crowd(crowd: Crowd) { choose(Design { ..@chosen, crowd }) }
pub fn set_palette(palette: Palette) { choose(Design { ..@chosen, palette }) }
pub fn set_shape(shape: PrintShape) { choose(Design { ..@chosen, shape }) }

pub fn regrow() { choose(Design { ..@chosen, seed: another_seed() }) }

pub fn surprise() { choose(design.surprise(another_seed(), @shape)) }

fn another_seed() -> Seed { (@seed + Random.below(seed_count - 1)) % seed_count + 1 }
