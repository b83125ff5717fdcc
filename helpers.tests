// Short ways to write the values that tests need.

import ./geometry { Coordinate, Rect }

pub fn rect(west: Coordinate, south: Coordinate, east: Coordinate, north: Coordinate) -> Rect {
  Rect { west, south, east, north }
}

// Generated rectangles are small and close together, so that they often overlap or touch.
pub type SmallOffset = Int where -4 <= it <= 4
pub type SmallSize = Int where 1 <= it <= 6
pub data SmallRect { x: SmallOffset, y: SmallOffset, width: SmallSize, depth: SmallSize }

pub fn SmallRect.rect(self) -> Rect { rect(@x, @y, @x + @width, @y + @depth) }

// Lists a rectangle's square centimeters, each by its south-west corner.
pub fn squares(of: Rect) -> List<(Int, Int)> {
  var all = List<(Int, Int)>()
  for x in of.west..of.east {
    for y in of.south..of.north { all.push((x, y)) }
  }

  all
}
