// A resident's land, and what they'd like to build on it.

import ./coverage { covered_area, covered_squares, full_area_means_no_gap }
import ./geometry { Length, Point, Rect, max_length }
import ./meaning { has_bare_square, is_vacant }
import ./roof { Roof }

pub type Direction = north | east | south | west

// A side of a plot, as seen by someone who stands in the street and faces it.
pub type Boundary = front | rear | left | right

pub data Plot {
  bounds: Rect,
  // The side of the plot that the street is on.
  street: Direction,
  // The footprints of the buildings that already stand there.
  buildings: List<Rect>,
}

// A building that only touches `ground` isn't on it.
pub fn Plot.has_building_on(self, ground: Rect) -> Bool {
  claim result == not is_vacant(self, ground)

  @buildings.any(building => ground.overlaps(building))
}

// Whether any of `pieces` has ground that no standing building covers.
pub fn Plot.has_new_ground(self, pieces: [Rect]) -> Bool {
  claim result == any piece in pieces { has_bare_square(piece, self) }

  prove every piece in pieces {
    has_bare_square(piece, self) == (covered_squares(piece, @buildings) < piece.area())
  } by {
    full_area_means_no_gap(piece, @buildings)
  }

  pieces.any(piece => covered_area(piece, @buildings) < piece.area())
}

// A building's height above the ground, in centimeters.
pub type Height = Int where 1 <= it <= max_length

// A box with a roof, or else a flat top. Its height is that of its highest point.
pub data Proposal { footprint: Rect, height: Height, roof: Roof? = none }
  where roof is not some(pitched) or pitched.ridge.is_over(footprint),
    "a roof's ridge has to be within the footprint",
    roof is not some(pitched) or pitched.rise < height,
    "a roof's rise has to leave the eaves at least 1 cm high"

// How far the box's highest point is above its eaves.
pub fn Proposal.rise(self) -> Length {
  if @roof is some(roof) { roof.rise } else { 0 }
}

// Returns the height of the box's highest point over `pieces`, rounded up.
pub fn Proposal.peak(self, pieces: [Rect]) -> Height {
  proved require not pieces.is_empty(), every piece in pieces { @footprint.contains(piece) }
  claim if @roof is some(roof) {
    (every piece in pieces { result >= @height - roof.least_drop(@footprint, piece) })
      and any piece in pieces { result == @height - roof.least_drop(@footprint, piece) }
  } else {
    result == @height
  }

  roof = @roof else return @height
  var least = roof.least_drop(@footprint, pieces[0])
  for piece in pieces { least = min(least, roof.least_drop(@footprint, piece)) }

  @height - least
}

// Returns the side of the plot, on the map, that a boundary is on.
pub table side_of(boundary: Boundary, street: Direction) -> Direction {
  :front | :north => :north
  :front | :east  => :east
  :front | :south => :south
  :front | :west  => :west
  :rear  | :north => :south
  :rear  | :east  => :west
  :rear  | :south => :north
  :rear  | :west  => :east
  :left  | :north => :east
  :left  | :east  => :south
  :left  | :south => :west
  :left  | :west  => :north
  :right | :north => :west
  :right | :east  => :north
  :right | :south => :east
  :right | :west  => :south
}

// Centimeters between two places on the map.
pub type Distance = Int where 0 <= it <= 2 * max_length

// Returns the distance from a boundary to the nearest side of `part`.
pub fn Plot.distance(self, boundary: Boundary, part: Rect) -> Distance {
  require @bounds.contains(part)

  match side_of(boundary, @street) {
    :north => @bounds.north - part.north
    :east => @bounds.east - part.east
    :south => part.south - @bounds.south
    :west => part.west - @bounds.west
  }
}

// Returns the distance from a boundary to the nearest of `pieces`.
pub fn Plot.least_distance(self, boundary: Boundary, pieces: [Rect]) -> Distance {
  proved require not pieces.is_empty(), every piece in pieces { @bounds.contains(piece) }
  claim every piece in pieces { result <= @distance(boundary, piece) }
  claim any piece in pieces { result == @distance(boundary, piece) }

  var least = @distance(boundary, pieces[0])
  for piece in pieces { least = min(least, @distance(boundary, piece)) }

  least
}

pub fn Plot.distance_to(self, boundary: Boundary, point: Point) -> Distance {
  proved require @bounds.has_point(point)

  match side_of(boundary, @street) {
    :north => @bounds.north - point.y
    :east => @bounds.east - point.x
    :south => point.y - @bounds.south
    :west => point.x - @bounds.west
  }
}

// Moves a point of `piece` straight toward a boundary, as far as the piece goes.
pub fn Plot.toward(self, boundary: Boundary, piece: Rect, point: Point) -> Point {
  match side_of(boundary, @street) {
    :north => Point { ..point, y: piece.north }
    :east => Point { ..point, x: piece.east }
    :south => Point { ..point, y: piece.south }
    :west => Point { ..point, x: piece.west }
  }
}
