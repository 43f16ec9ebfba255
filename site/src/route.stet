// The way from one part to the next: an arc through the air, a chute, and a short fall.
import ./chute { Chute }
import ./geometry { Disc, Vector, xy }
import ./motion { Flight }

// The fall is tall enough for a waiting cup to be hung in it.
pub const fall_height = 90.0
pub const fall_time = 280

pub data Route { flight: Flight, inlet: Vector }

pub fn Route.fall(self) -> Flight {
  Flight { from: @inlet - xy(0, fall_height), to: @inlet, duration: fall_time }
}

pub fn Route.chute(self) -> Chute { Chute { head: @flight.to, spout: @fall().from } }

pub fn Route.direct_time(self) -> Size { @flight.duration + @chute().direct_time() + fall_time }

pub fn Route.flight_room(self) -> List<Disc> {
  steps = @flight.duration / 70 + 1
  List.filled_by(steps + 1, i => Disc {
    center: @flight.at(@flight.duration * i / steps),
    radius: 18,
  })
}

pub fn Route.fall_room(self) -> Disc { Disc { center: @inlet - xy(0, 60), radius: 38 } }
