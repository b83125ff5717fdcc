// Measures the ground that's under rectangles which may overlap.

import ./geometry { Coordinate, Rect, SquareCm }

part proofs/coverage

pub spec fn is_covered(rects: [Rect], x: Int, y: Int) -> Bool {
  any rect in rects { rect.has(x, y) }
}

// Counts, one by one, the square centimeters of `window` that are under any of `rects`.
pub spec fn covered_squares(window: Rect, rects: [Rect]) -> Int {
  in_columns(window, rects, window.west, window.east)
}

// The same, for those that are under both one of `rects` and one of `cover`.
pub spec fn squares_under_both(window: Rect, rects: [Rect], cover: [Rect]) -> Int {
  window.count_squares((x, y) => is_covered(rects, x, y) and is_covered(cover, x, y))
}

pub spec fn same_ground(a: [Rect], b: [Rect]) -> Bool {
  every x: Int {
    every y: Int { is_covered(a, x, y) == is_covered(b, x, y) }
  }
}

pub spec fn are_disjoint(rects: [Rect]) -> Bool {
  every i in 0..rects.size {
    every j in 0..i { not rects[i].overlaps(rects[j]) }
  }
}

spec fn in_columns(window: Rect, rects: [Rect], from: Int, to: Int) -> Int {
  range_list(from, to).sum(x => in_column(rects, x, window.south, window.north))
}

spec fn in_column(rects: [Rect], x: Int, from: Int, to: Int) -> Int {
  range_list(from, to).count(y => is_covered(rects, x, y))
}

// Returns how much of `window` is under one of `rects`. They don't overlap, so their shares just
// add up.
pub fn disjoint_area(window: Rect, rects: [Rect]) -> SquareCm {
  proved require are_disjoint(rects)
  claim result == covered_squares(window, rects)

  proof disjoint_areas_add_up(window, rects)
  proof full_area_means_no_gap(window, rects)
  prove 0 <= rects.sum(rect => rect.shared_area(window)) <= window.area()

  var area = 0
  for at, rect in rects {
    // No running total is more than the window's area, so none overflows.
    invariant area == rects[..at].sum(done => done.shared_area(window))

    prove rects[..at + 1].sum(done => done.shared_area(window)) <= window.area()

    area += rect.shared_area(window)
  }

  area
}

// Returns how much of that ground is also under `cover`, whose rectangles may overlap.
pub fn area_under_both(window: Rect, rects: [Rect], cover: [Rect]) -> SquareCm {
  proved require are_disjoint(rects)
  claim result == squares_under_both(window, rects, cover)

  var area = 0
  for at, rect in rects {
    invariant area == squares_under_both(window, rects[..at], cover)

    proof last_adds_its_cover(window, rects[..at + 1], cover)
    if rect.intersection(window) is some(piece) { area += covered_area(piece, cover) }
  }

  area
}

// Returns how much of `window` is under at least one of `rects`.
//
// It cuts the window into strips from west to east, wherever a rectangle starts or ends. All the
// columns of a strip are then covered alike, so it only measures the first.
pub fn covered_area(window: Rect, rects: [Rect]) -> SquareCm {
  claim result == covered_squares(window, rects)

  inside = rects.filter(rect => rect.overlaps(window)).sorted_by(rect => rect.south)

  var area = 0, x: Coordinate = window.west
  while x < window.east {
    decreases window.east - x
    invariant window.west <= x <= window.east
    invariant area == in_columns(window, rects, window.west, x)
    invariant 0 <= area <= (x - window.west) * (window.north - window.south)

    end = strip_end(window, inside, x)
    proof add_strip(window, rects, inside, x, end)
    area += (end - x) * covered_length(window, inside, x)
    x = end
  }

  area
}

// Returns the first place east of `x` where a rectangle starts or ends, or the window does.
fn strip_end(window: Rect, rects: [Rect], x: Coordinate) -> Coordinate {
  require x < window.east
  claim x < result <= window.east
  claim every rect in rects { not x < rect.west < result and not x < rect.east < result }

  var end = window.east
  for rect in rects {
    if x < rect.west < end { end = rect.west }
    if x < rect.east < end { end = rect.east }
  }

  end
}

// Returns how many centimeters are covered in the window's column just east of `x`.
fn covered_length(window: Rect, rects: [Rect], x: Coordinate) -> Int {
  proved require every i in 0..rects.size {
    every j in i..rects.size { rects[i].south <= rects[j].south }
  }

  claim result == in_column(rects, x, window.south, window.north)
  claim 0 <= result <= window.north - window.south

  var length = 0, reached = window.south
  for at, rect in rects {
    invariant length == in_column(rects, x, window.south, reached)
    invariant every done in rects[..at] {
      if done.west <= x < done.east and done.south < window.north {
        min(done.north, window.north) <= reached
      }
    }

    from = max(rect.south, reached)
    to = min(rect.north, window.north)
    if rect.west <= x < rect.east and from < to {
      proof skip_gap(rects, x, window.south, reached, from)
      proof add_run(rects, x, window.south, from, to)
      length += to - from
      reached = to
    }
  }

  proof skip_gap(rects, x, window.south, reached, window.north)
  length
}
