// The shape of a pitched roof.

import ./geometry { Coordinate, Length, Point, Rect, Shift, max_length }

// A level line across the whole footprint. One that runs north-south lies at an x, and one that
// runs east-west at a y.
pub type Ridge = north_south(Coordinate) | east_west(Coordinate)

// How far a ridge is above the eaves, in centimeters.
pub type Rise = Int where 1 <= it <= max_length, "a roof's rise has to be from 1 cm to 10,000 km"

// On each side of the ridge, one flat face falls evenly to the eaves at the footprint's edge. A
// ridge on an edge makes a lean-to, with one face.
pub data Roof { ridge: Ridge, rise: Rise }

fn Ridge.at(self) -> Coordinate {
  match self {
    :north_south(x) => x
    :east_west(y) => y
  }
}

// Returns the two sides of a rectangle that run the same way as the ridge, the lesser first.
fn Ridge.sides(self, of: Rect) -> (Coordinate, Coordinate) {
  match self {
    :north_south(_) => (of.west, of.east)
    :east_west(_) => (of.south, of.north)
  }
}

pub fn Ridge.is_over(self, footprint: Rect) -> Bool {
  (low, high) = @sides(footprint)
  low <= @at() <= high
}

// Moving along a ridge leaves it where it is. Returns none if it would leave the map.
pub fn Ridge.moved(self, x: Shift, y: Shift) -> Ridge? {
  match self {
    :north_south(at) => :north_south(try Coordinate.of(at + x))
    :east_west(at) => :east_west(try Coordinate.of(at + y))
  }
}

// Returns a point of `piece`, edges included, that's nearest the ridge. The roof is highest there.
pub fn Ridge.nearest_point(self, piece: Rect) -> Point {
  match self {
    :north_south(x) => Point { x: x.clamp(piece.west, piece.east), y: piece.south }
    :east_west(y) => Point { x: piece.west, y: y.clamp(piece.south, piece.north) }
  }
}

// How far a face reaches from the ridge to its eaves, across the ground.
pub type Width = Int where 1 <= it <= 2 * max_length

// Returns the width of the narrowest face that's over any of `piece`'s area, and so the steepest.
pub fn Ridge.narrowest_face(self, footprint: Rect, piece: Rect) -> Width {
  proved require @is_over(footprint), footprint.contains(piece)

  (low, high) = @sides(footprint)
  (from, to) = @sides(piece)
  if to <= @at() {
    @at() - low
  } else if from >= @at() {
    high - @at()
  } else {
    min(@at() - low, high - @at())
  }
}

// The same for any of `pieces`.
pub fn Ridge.narrowest_over(self, footprint: Rect, pieces: [Rect]) -> Width {
  proved require @is_over(footprint)
  proved require not pieces.is_empty(), every piece in pieces { footprint.contains(piece) }
  claim every piece in pieces { result <= @narrowest_face(footprint, piece) }
  claim any piece in pieces { result == @narrowest_face(footprint, piece) }

  var narrowest = @narrowest_face(footprint, pieces[0])
  for piece in pieces {
    narrowest = min(narrowest, @narrowest_face(footprint, piece))
  }

  narrowest
}

// How far a roof is below its ridge, as an exact fraction of centimeters.
pub data Drop { numerator: Int where 0 <= it <= 2 * max_length * max_length, denominator: Width }

pub fn Roof.drop_at(self, footprint: Rect, point: Point) -> Drop {
  proved require @ridge.is_over(footprint), footprint.has_point(point)
  claim result.numerator <= @rise * result.denominator

  (low, high) = @ridge.sides(footprint)
  ridge = @ridge.at()
  at = if @ridge is :north_south(_) { point.x } else { point.y }
  if at < ridge {
    Drop { numerator: @rise * (ridge - at), denominator: ridge - low }
  } else if at > ridge {
    Drop { numerator: @rise * (at - ridge), denominator: high - ridge }
  } else {
    Drop { numerator: 0, denominator: 1 }
  }
}

// Returns how far the roof's highest point over `piece` is below the ridge, rounded down.
pub fn Roof.least_drop(self, footprint: Rect, piece: Rect) -> Length {
  proved require @ridge.is_over(footprint), footprint.contains(piece)
  claim result <= @rise

  drop = @drop_at(footprint, @ridge.nearest_point(piece))
  drop.numerator / drop.denominator
}
