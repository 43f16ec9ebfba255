// The machine that's on show. Its design is kept only in the address, so a link shares it, a reload
// keeps it, and Back undoes a change.
import router
import ./design { Design, Seed, seed_count }
import ./drizzle { Crowd }
import ./layout { lay_out }
import ./machine { Machine }
import ./scene
import ./timetable { LoopSeconds }

pub live chosen = design.from_link(name => router.query(name) else "")

// The layout is slow to find, so it follows only these two.
pub live parts = @chosen.parts
live seed = @chosen.seed
live grown = lay_out(@parts, @seed)

pub live built = Machine(@grown, @chosen.loop_seconds, @chosen.crowd)
pub live figures = scene.figures(@built, @chosen.crowd, @seed)

// Changes that share a `gesture` are undone together.
fn choose(next: Design, gesture: Str = "") {
  if next != @chosen { router.step(next.link(), name: gesture) }
}

pub fn set_loop(loop_seconds: LoopSeconds) {
  choose(Design { ..@chosen, loop_seconds }, gesture: "loop")
}

pub fn set_crowd(crowd: Crowd) { choose(Design { ..@chosen, crowd }) }

pub fn regrow() { choose(Design { ..@chosen, seed: another_seed() }) }

fn another_seed() -> Seed { (@seed + Random.below(seed_count - 1)) % seed_count + 1 }
