// Measures the ground that's under rectangles which may overlap.

import ./geometry { Coordinate, Rect, SquareCm }

// Returns how much of `window` is under at least one of `rects`.
//
// It cuts the window into strips from west to east, wherever a rectangle starts or ends. All the
// columns of a strip are then covered alike, so it only measures the first.
pub fn covered_area(window: Rect, rects: [Rect]) -> SquareCm {
  inside = rects.filter(rect => rect.overlaps(window)).sorted_by(rect => rect.south)

  var area = 0, x: Coordinate = window.west
  while x < window.east {
    end = strip_end(window, inside, x)
    area += (end - x) * covered_length(window, inside, x)
    x = end
  }

  area
}

// Returns the first place east of `x` where a rectangle starts or ends, or the window does.
fn strip_end(window: Rect, rects: [Rect], x: Coordinate) -> Coordinate {
  var end = window.east
  for rect in rects {
    if x < rect.west < end { end = rect.west }
    if x < rect.east < end { end = rect.east }
  }

  end
}

// Returns how many centimeters are covered in the window's column just east of `x`. The rectangles
// have to be in order of their south sides.
fn covered_length(window: Rect, rects: [Rect], x: Coordinate) -> Int {
  var length = 0, reached = window.south
  for rect in rects {
    from = max(rect.south, reached)
    to = min(rect.north, window.north)
    if rect.west <= x < rect.east and from < to {
      length += to - from
      reached = to
    }
  }

  length
}
