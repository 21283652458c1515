// The bare ground that the game is played on: spots one pace apart, and the compass.

// How many paces the plain stretches from its middle.
pub const half_width = 9
pub const half_height = 7

pub type East = Int where -half_width <= it <= half_width
pub type North = Int where -half_height <= it <= half_height
pub data Spot { east: East, north: North }

pub const middle = Spot { east: 0, north: 0 }

// Every spot, row by row from the southwest corner.
pub const spots: List<Spot> = list_spots()

fn list_spots() -> List<Spot> {
  var found = List<Spot>()
  for north in -half_height..=half_height {
    for east in -half_width..=half_width { found.push(Spot { east, north }) }
  }

  found
}

pub fn spot_at(east: Int, north: Int) -> Spot? {
  Spot { east: try East.of(east), north: try North.of(north) }
}

// A diagonal step is one pace too.
pub fn Spot.paces_to(self, other: Spot) -> Int {
  claim every paces: Int {
    (result <= paces)
      == (-paces <= other.east - @east <= paces and -paces <= other.north - @north <= paces)
  }

  max((other.east - @east).abs(), (other.north - @north).abs())
}

// Includes the spot itself.
pub fn Spot.within(self, paces: Int) -> List<Spot> {
  claim every spot: Spot {
    if @paces_to(spot) <= paces { result.has(spot) }
  }

  var found = List<Spot>()
  for north in @north - paces..=@north + paces {
    for east in @east - paces..=@east + paces {
      invariant every spot: Spot {
        if @paces_to(spot) <= paces and (spot.north, spot.east) < (north, east) { found.has(spot) }
      }

      if spot_at(east, north) is some(spot) { found.push(spot) }
    }
  }

  found
}

// Its position in `spots`.
pub fn Spot.index(self) -> Int {
  (@north + half_height) * (2 * half_width + 1) + @east + half_width
}

// The way from one spot to another.
pub data Offset { east: Span, north: Span }
pub type Span = Int where -2 * half_width <= it <= 2 * half_width

pub fn Spot.offset_to(self, other: Spot) -> Offset {
  Offset { east: other.east - @east, north: other.north - @north }
}

pub fn Offset.dot(self, other: Offset) -> Int { @east * other.east + @north * other.north }
pub fn Offset.cross(self, other: Offset) -> Int { @east * other.north - @north * other.east }
pub fn Offset.length_squared(self) -> Int { @dot(self) }

// In clockwise order.
pub table Heading | letters: Str | eastward: Span | northward: Span {
  north           | "n"          | 0              | 1
  northeast       | "ne"         | 1              | 1
  east            | "e"          | 1              | 0
  southeast       | "se"         | 1              | -1
  south           | "s"          | 0              | -1
  southwest       | "sw"         | -1             | -1
  west            | "w"          | -1             | 0
  northwest       | "nw"         | -1             | 1
}

pub fn Heading.offset(self) -> Offset { Offset { east: @eastward, north: @northward } }

// Clockwise, in eighths of a circle.
pub fn Heading.turned(self, eighths: Int) -> Heading {
  Heading.all[(Int(self) + eighths).floor_mod(8)]
}

// The shorter way around, in eighths of a circle.
pub fn Heading.eighths_to(self, other: Heading) -> Int {
  apart = (Int(other) - Int(self)).abs()
  min(apart, 8 - apart)
}

test "each spot knows its position" {
  for at, spot in spots { expect spot.index() == at }
}
