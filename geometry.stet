// Rectangles on the map, in whole centimeters.

part proofs/geometry

// 10,000 km, which is far beyond the Dutch national grid. Within it, any area fits in 64 bits.
pub const max_length = 1_000_000_000

// Centimeters east or north of the map's origin.
pub type Coordinate = Int where -max_length <= it <= max_length

// A distance or a height in centimeters.
pub type Length = Int where 0 <= it <= max_length

// An area in square centimeters.
pub type SquareCm = Int where it >= 0

pub data Point { x: Coordinate, y: Coordinate }

// How far something moves to the east or the north. If it's negative, to the west or the south.
pub type Shift = Int where -max_length <= it <= max_length

// A rectangle along the map's axes. Its sides are lines with no thickness, so one from 0 to 300 is
// 300 cm wide, and doesn't overlap one that starts at 300.
pub data Rect { west: Coordinate, south: Coordinate, east: Coordinate, north: Coordinate }
  where west < east and south < north, "a rectangle needs west < east and south < north"

// Claims speak of single square centimeters, and name each by its south-west corner.
pub spec fn Rect.has(self, x: Int, y: Int) -> Bool { @west <= x < @east and @south <= y < @north }

// Counts, one by one, the square centimeters of a rectangle that pass a test.
pub spec fn Rect.count_squares(self, passes: fn(Int, Int) -> Bool) -> Int {
  range_list(@west, @east).sum(x => range_list(@south, @north).count(y => passes(x, y)))
}

pub fn Rect.area(self) -> SquareCm {
  claim result == @count_squares((_, _) => true)

  proof count_all(self, @east)
  (@east - @west) * (@north - @south)
}

pub fn Rect.contains(self, other: Rect) -> Bool {
  @west <= other.west and other.east <= @east and @south <= other.south and other.north <= @north
}

// A point on a side counts.
pub fn Rect.has_point(self, point: Point) -> Bool {
  @west <= point.x <= @east and @south <= point.y <= @north
}

pub fn Rect.overlaps(self, other: Rect) -> Bool {
  claim result == any x in @west..@east {
    any y in @south..@north { other.has(x, y) }
  }

  // If they share a square, they share this one.
  spec x = max(@west, other.west)
  spec y = max(@south, other.south)
  prove if x < min(@east, other.east) and y < min(@north, other.north) { other.has(x, y) }

  @west < other.east and other.west < @east and @south < other.north and other.south < @north
}

// Returns the ground that's in both rectangles, if there is any.
pub fn Rect.intersection(self, other: Rect) -> Rect? {
  claim every x: Int {
    every y: Int {
      (result is some(both) and both.has(x, y)) == (@has(x, y) and other.has(x, y))
    }
  }

  if not @overlaps(other) { return none }

  Rect {
    west: max(@west, other.west),
    south: max(@south, other.south),
    east: min(@east, other.east),
    north: min(@north, other.north),
  }
}

pub fn Rect.shared_area(self, other: Rect) -> SquareCm {
  if @intersection(other) is some(both) { both.area() } else { 0 }
}

// Returns none if the rectangle would leave the map.
pub fn Rect.moved(self, x: Shift, y: Shift) -> Rect? {
  Rect {
    west: try Coordinate.of(@west + x),
    south: try Coordinate.of(@south + y),
    east: try Coordinate.of(@east + x),
    north: try Coordinate.of(@north + y),
  }
}
