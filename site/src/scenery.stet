// Scatters trimmings in the gaps that the machine has left.
import random { Rng }
import ./drizzle { Crowd }
import ./figure { Figure, Placement }
import ./geometry { Disc, Vector, xy }
import ./layout { Layout }
import ./plot { either_way }
import ./trimmings { Trimming }

// Each crowd has its own row and those above it.
table added_by(crowd: Crowd) -> List<Trimming> {
  :mist     => [:dial, :cloud]
  :drizzle  => [:gears, :gears, :cloud, :tulip, :tulip, :bird]
  :shower   => [:gears, :balloon, :gears, :cloud, :pinwheel, :tulip, :tulip, :tulip, :bird]
  :downpour => [:gears, :gears, :balloon, :balloon, :cloud, :cloud, :cloud, :pinwheel, :pinwheel, :pinwheel, :bird, :bird, :bird, :tulip, :tulip, :tulip, :tulip, :tulip]
}

// A bigger crowd only adds to a smaller one's trimmings, and doesn't move them.
pub fn scatter(layout: Layout, crowd: Crowd, seed: Int) -> List<Figure> {
  var rng = random.new(seed), taken = copy layout.room, figures = List<Figure>()
  for trimming in Crowd.all[..crowd.quarters].flat_map(added_by) {
    scale = usual_scale(layout) * (0.8 + 0.4 * rng.float())
    gap = find_gap(layout, trimming, trimming.radius * scale, taken, edit rng) else continue
    taken.push(gap)
    figures.push(Figure {
      name: trimming.label,
      pieces: trimming.pieces(),
      phase: rng.below(8000),
      placement: Placement {
        anchor: gap.center,
        facing: if trimming == :dial { 1.0 } else { either_way(edit rng) },
        scale,
      },
    })
  }

  figures
}

// Trimmings grow with the print, but stop before a cloud can be as wide as a seesaw's plank.
fn usual_scale(layout: Layout) -> F64 {
  scale = (layout.frame.shorter_side() / 1400.0).sqrt()
  if layout.shape.has_fitting_rules() { min(scale, 1.0) } else { scale }
}

// A narrow print's towers stand close to its sides.
fn sticks_out(layout: Layout, gap: Disc) -> Bool {
  off_center = (gap.center.x - layout.frame.point(0.5, 0).x).abs()
  layout.shape.has_fitting_rules() and off_center + gap.radius > layout.frame.width / 2.0
}

fn find_gap(
  layout: Layout,
  trimming: Trimming,
  radius: F64,
  taken: [Disc],
  edit rng: Rng,
) -> Disc? {
  for _ in 0..40 {
    gap = Disc { center: spot(layout, trimming, radius, edit rng), radius }
    if not sticks_out(layout, gap) and not taken.any(other => other.touches(gap)) { return gap }
  }

  none
}

// Machinery is bolted to a tower, flowers grow on the ground, and the rest floats.
fn spot(layout: Layout, trimming: Trimming, radius: F64, edit rng: Rng) -> Vector {
  margin = radius / layout.frame.shorter_side()
  in_the_sky =
    layout.frame.point(margin + (1.0 - 2.0 * margin) * rng.float(), margin + 0.62 * rng.float())
  lowest = layout.ground() - radius
  match trimming {
    :cloud | :balloon | :bird => in_the_sky
    :tulip => xy(in_the_sky.x, lowest)
    :dial | :gears | :pinwheel => {
      top = layout.stations[1 + rng.below(layout.stations.size - 1)].base()
      top.toward(xy(top.x, lowest), rng.float())
    }
  }
}
