// The kinds of part that people can pick, and a part that has been put in its place.
import ./figure { Piece, pair, solid, still }
import ./geometry { Disc, Vector, xy }
import ./motion { Flight, gravity, thrown }
import ./parts/boot
import ./parts/lift
import ./parts/mechanism { Mechanism }
import ./parts/scoop
import ./parts/screw
import ./parts/seesaw
import ./parts/umbrella
import ./parts/wheel

pub table Kind | label: Str     | delay: Size {
  scoop        | "Scoop"        | scoop.delay
  seesaw       | "Seesaw"       | seesaw.delay
  wheel        | "Bucket wheel" | wheel.delay
  screw        | "Screw"        | screw.delay
  umbrella     | "Umbrella"     | umbrella.delay
  boot         | "Boot"         | boot.delay
}

pub fn Kind.mechanism(self) -> Mechanism {
  claim result.delay == @delay

  match self {
    :scoop => scoop.mechanism()
    :seesaw => seesaw.mechanism()
    :wheel => wheel.mechanism()
    :screw => screw.mechanism()
    :umbrella => umbrella.mechanism()
    :boot => boot.mechanism()
  }
}

// The lift has no kind. `facing` is 1 for right, and -1 for left.
pub type Station {
  pub readonly kind: Kind?,
  pub readonly mechanism: Mechanism,
  pub readonly inlet: Vector,
  pub readonly facing: F64,
}
  claim if @kind is some(kind) { @mechanism.delay == kind.delay }

pub fn Station.new(kind: Kind, inlet: Vector, facing: F64) -> Station {
  claim result.kind == kind

  Station { kind, mechanism: kind.mechanism(), inlet, facing }
}

// The lift's top pulley is always at a y of 0.
pub fn Station.lift(inlet: Vector, facing: F64) -> Station {
  Station { kind: none, mechanism: lift.mechanism(inlet.y), inlet, facing }
}

pub fn Station.label(self) -> Text { @kind?.label else "Lift" }

// Turns a point of the mechanism into a point of the picture.
pub fn Station.locate(self, point: Vector) -> Vector { @inlet + xy(point.x * @facing, point.y) }

pub fn Station.carry(self, time: Int) -> Vector { @locate(@mechanism.carry(time)) }
pub fn Station.base(self) -> Vector { @locate(@mechanism.base) }
pub fn Station.outlet(self) -> Vector { @carry(@mechanism.delay) }
pub fn Station.launch(self) -> Vector { xy(@mechanism.launch.x * @facing, @mechanism.launch.y) }

// A flight from the outlet, which lands a while after the top of its arc.
pub fn Station.throw(self, extra_time: Size) -> Flight {
  (from, velocity) = (@outlet(), @launch())
  rising = (-1000.0 * velocity.y / gravity).to_int_clamped(0, 1000)
  duration = rising + 200 + extra_time
  Flight { from, to: thrown(from, velocity, duration), duration }
}

pub fn Station.room(self) -> List<Disc> {
  @mechanism.room.map(disc => Disc { ..disc, center: @locate(disc.center) })
}

pub fn Station.pieces(self) -> List<Piece> {
  shelf = still([solid("M{pair(@mechanism.base)}m-46 0h92v9h-92Z", :brass)])
  works = match @kind {
    none => lift.pieces(@inlet.y)
    some(:scoop) => scoop.pieces()
    some(:seesaw) => seesaw.pieces()
    some(:wheel) => wheel.pieces()
    some(:screw) => screw.pieces()
    some(:umbrella) => umbrella.pieces()
    some(:boot) => boot.pieces()
  }

  works + [shelf]
}
