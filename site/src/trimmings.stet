// Things that do no work at all. Each of them repeats a whole number of times in a loop.
import math { tau }
import ./figure {
  Cue, Piece, Pose, around, circle, cog, cog_radius, line, rivet, solid, spokes, still, through,
  tint,
}
import ./geometry { Vector, origin, polar, xy }

// Each one fits in a disc of this radius.
pub table Trimming | label: Str  | radius: F64 {
  dial             | "Loop dial" | 54
  gears            | "Gears"     | 96
  cloud            | "Cloud"     | 92
  balloon          | "Balloon"   | 76
  bird             | "Bird"      | 40
  pinwheel         | "Pinwheel"  | 44
  tulip            | "Tulip"     | 40
}

pub fn Trimming.pieces(self) -> List<Piece> {
  match self {
    :dial => dial()
    :gears => gears()
    :cloud => cloud()
    :balloon => balloon()
    :bird => bird()
    :pinwheel => pinwheel()
    :tulip => tulip()
  }
}

// Counts cycles that take about `period`, stretched so that they fit the loop exactly.
fn cycles(cue: Cue, period: Int) -> F64 {
  F64(cue.now * max(cue.loop_time / period, 1)) / F64(cue.loop_time)
}

// The figure's phase keeps two of a kind from swaying in step.
fn sway(cue: Cue, period: Int) -> F64 { (cycles(cue, period) * tau + F64(cue.phase)).sin() }

fn dial() -> List<Piece> {
  face = [
    solid(circle(origin, 46), :brass),
    solid(circle(origin, 38), :glass),
    line(spokes(12, 28, 32), width: 2),
  ]
  [
    still(face),
    Piece { shapes: [solid("M-5 10L0 -31L5 10Z", :leader), rivet(origin)], motion: tell_time },
  ]
}

fn tell_time(cue: Cue) -> Pose { Pose { angle: 360.0 * F64(cue.now) / F64(cue.loop_time) } }

fn gears() -> List<Piece> {
  large = xy(-22, 20)
  small = large + polar(cog_radius(24) + cog_radius(12), -45)
  [gear(large, 24, 1), gear(small, 12, -1)]
}

// A gear has a hole for every four teeth, and turns by one hole in each cycle.
fn gear(center: Vector, teeth: Int, direction: F64) -> Piece {
  radius = cog_radius(teeth)
  holes = around(teeth / 4, angle => circle(polar(radius * 0.52, angle), radius * 0.19))
  shapes = [tint(cog(teeth), :faint), tint(holes + circle(origin, 5), :paper)]
  Piece { shapes, motion: spin(center, direction * 1440.0 / F64(teeth), _) }
}

fn spin(at: Vector, step: F64, cue: Cue) -> Pose { Pose { at, angle: step * cycles(cue, 1000) } }

fn cloud() -> List<Piece> {
  puffs = "M-54 26A22 22 0 0 1 -48 -17A34 34 0 0 1 16 -26A23 23 0 0 1 50 -10A18 18 0 0 1 54 26Z"
  [Piece { shapes: [tint(puffs, :glass), line(puffs, ink: :faint)], motion: drift(xy(16, 0), _) }]
}

fn drift(reach: Vector, cue: Cue) -> Pose { Pose { at: reach * sway(cue, 8000) } }

fn balloon() -> List<Piece> {
  shapes = [
    line("M-9 30L-7 48M9 30L7 48", width: 2),
    solid("M-9 30C-72 -18 -36 -62 0 -62C36 -62 72 -18 9 30Z", :leader),
    solid("M-4 30C-30 -18 -16 -62 0 -62C16 -62 30 -18 4 30Z", :glass),
    solid("M-10 47H10L8 61H-8Z", :brass),
  ]

  [Piece { shapes, motion: drift(xy(0, 11), _) }]
}

fn bird() -> List<Piece> {
  [-1, 1].map(side => Piece {
    shapes: [line("M0 0Q{10 * side} -17 {28 * side} -9")],
    motion: flap(F64(side), _),
  })
}

fn flap(side: F64, cue: Cue) -> Pose {
  Pose { at: xy(0, -5.0 * sway(cue, 1000)), angle: 22.0 * side * sway(cue, 1000) }
}

fn pinwheel() -> List<Piece> {
  sails = [
    solid(around(2, sail), :leader),
    solid(around(2, angle => sail(angle + 90.0)), :glass),
    rivet(origin),
  ]
  [Piece { shapes: sails, motion: spin(origin, 180, _) }]
}

fn sail(angle: F64) -> Text {
  through([origin, polar(38, angle), polar(27, angle + 45.0)]) + "Z"
}

fn tulip() -> List<Piece> {
  shapes = [
    line("M0 0V-50"),
    solid("M0 0Q-22 -10 -20 -34Q-2 -24 0 0Q20 -6 20 -26Q4 -20 0 0Z", :cool),
    solid("M-13 -76L-6 -68L0 -78L6 -68L13 -76Q17 -48 0 -48Q-17 -48 -13 -76Z", :leader),
  ]

  [Piece { shapes, motion: nod }]
}

fn nod(cue: Cue) -> Pose {
  Pose { at: xy(0, Trimming.tulip.radius), angle: 7.0 * sway(cue, 2000) }
}
