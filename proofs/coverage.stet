// Lemmas about counting covered squares.

part of coverage

proof fn skip_gap(rects: [Rect], x: Int, start: Int, from: Int, to: Int) {
  require start <= from <= to, every y in from..to { not is_covered(rects, x, y) }
  claim in_column(rects, x, start, to) == in_column(rects, x, start, from)
  decreases to - from

  if from < to { skip_gap(rects, x, start, from, to - 1) }
}

proof fn add_run(rects: [Rect], x: Int, start: Int, from: Int, to: Int) {
  require start <= from <= to, every y in from..to { is_covered(rects, x, y) }
  claim in_column(rects, x, start, to) == in_column(rects, x, start, from) + to - from
  decreases to - from

  if from < to { add_run(rects, x, start, from, to - 1) }
}

proof fn same_column(a: [Rect], a_x: Int, b: [Rect], b_x: Int, from: Int, to: Int) {
  require every y in from..to { is_covered(a, a_x, y) == is_covered(b, b_x, y) }
  claim in_column(a, a_x, from, to) == in_column(b, b_x, from, to)
  decreases to - from

  if from < to { same_column(a, a_x, b, b_x, from, to - 1) }
}

// Where no rectangle starts or ends, each column counts the same as the first.
proof fn add_strip(window: Rect, rects: [Rect], inside: [Rect], from: Int, to: Int) {
  require window.west <= from <= to <= window.east
  require every rect in inside { rects.has(rect) }
  require every rect in rects {
    if rect.overlaps(window) { inside.has(rect) }
  }

  require every rect in inside { not from < rect.west < to and not from < rect.east < to }
  claim in_columns(window, rects, window.west, to)
    == in_columns(window, rects, window.west, from)
      + (to - from) * in_column(inside, from, window.south, window.north)
  decreases to - from

  if from < to {
    add_strip(window, rects, inside, from, to - 1)
    same_column(rects, to - 1, inside, from, window.south, window.north)
  }
}

proof fn disjoint_areas_add_up(window: Rect, rects: [Rect]) {
  require are_disjoint(rects)
  claim covered_squares(window, rects) == rects.sum(rect => rect.shared_area(window))
  decreases rects.size

  if not rects.is_empty() {
    disjoint_areas_add_up(window, rects[..rects.size - 1])
    last_adds_to_columns(window, rects, window.east)
    shared_area_is_a_product(rects[rects.size - 1], window)
  }
}

spec fn last_is_apart(rects: [Rect]) -> Bool {
  rects.size > 0 and every i in 0..rects.size - 1 { not rects[rects.size - 1].overlaps(rects[i]) }
}

spec fn shared_length(from: Int, to: Int, other_from: Int, other_to: Int) -> Int {
  max(min(to, other_to) - max(from, other_from), 0)
}

proof fn shared_area_is_a_product(a: Rect, b: Rect) {
  claim a.shared_area(b)
    == shared_length(b.west, b.east, a.west, a.east)
      * shared_length(b.south, b.north, a.south, a.north)

  if a.intersection(b) is some(both) {
    // The intersection is as wide as what the two share from west to east.
    prove both.east - both.west == shared_length(b.west, b.east, a.west, a.east)

    // It's as deep as what they share from south to north.
    prove both.north - both.south == shared_length(b.south, b.north, a.south, a.north)
  }
}

proof fn last_adds_to_columns(window: Rect, rects: [Rect], to: Int) {
  require last_is_apart(rects)

  spec last = rects[rects.size - 1]
  claim in_columns(window, rects, window.west, to)
    == in_columns(window, rects[..rects.size - 1], window.west, to)
      + shared_length(window.west, to, last.west, last.east) * shared_length(
        window.south, window.north, last.south, last.north,
      )

  decreases to - window.west

  if window.west < to {
    last_adds_to_columns(window, rects, to - 1)
    last_adds_to_column(rects, to - 1, window.south, window.north)
  }
}

proof fn last_adds_to_column(rects: [Rect], x: Int, from: Int, to: Int) {
  require last_is_apart(rects)

  spec last = rects[rects.size - 1]
  claim in_column(rects, x, from, to)
    == in_column(rects[..rects.size - 1], x, from, to)
      + if last.west <= x < last.east { shared_length(from, to, last.south, last.north) } else { 0 }

  decreases to - from

  if from < to { last_adds_to_column(rects, x, from, to - 1) }
}

pub proof fn full_area_means_no_gap(window: Rect, rects: [Rect]) {
  claim 0 <= covered_squares(window, rects) <= window.area()
  claim (covered_squares(window, rects) == window.area()) == every x in window.west..window.east {
    every y in window.south..window.north { is_covered(rects, x, y) }
  }

  full_columns(window, rects, window.east)
}

proof fn full_columns(window: Rect, rects: [Rect], to: Int) {
  require window.west <= to

  spec full = (to - window.west) * (window.north - window.south)
  claim 0 <= in_columns(window, rects, window.west, to) <= full
  claim (in_columns(window, rects, window.west, to) == full) == every x in window.west..to {
    every y in window.south..window.north { is_covered(rects, x, y) }
  }

  decreases to - window.west

  if window.west < to {
    full_columns(window, rects, to - 1)
    full_column(rects, to - 1, window.south, window.north)
  }
}

proof fn full_column(rects: [Rect], x: Int, from: Int, to: Int) {
  require from <= to
  claim 0 <= in_column(rects, x, from, to) <= to - from
  claim (in_column(rects, x, from, to) == to - from)
    == every y in from..to { is_covered(rects, x, y) }
  decreases to - from

  if from < to { full_column(rects, x, from, to - 1) }
}

pub proof fn count_outside(window: Rect, bounds: Rect) {
  claim window.count_squares((x, y) => not bounds.has(x, y))
    == window.area() - window.shared_area(bounds)

  outside_columns(window, bounds, window.east)
  shared_area_is_a_product(bounds, window)
}

proof fn outside_columns(window: Rect, bounds: Rect, to: Int) {
  require window.west <= to
  claim range_list(window.west, to)
      .sum(x => range_list(window.south, window.north).count(y => not bounds.has(x, y)))
    == (to - window.west) * (window.north - window.south)
      - shared_length(window.west, to, bounds.west, bounds.east) * shared_length(
        window.south, window.north, bounds.south, bounds.north,
      )
  decreases to - window.west

  if window.west < to {
    outside_columns(window, bounds, to - 1)
    outside_column(bounds, to - 1, window.south, window.north)
  }
}

proof fn outside_column(bounds: Rect, x: Int, from: Int, to: Int) {
  require from <= to
  claim range_list(from, to).count(y => not bounds.has(x, y))
    == to
      - from
      - if bounds.west <= x < bounds.east {
        shared_length(from, to, bounds.south, bounds.north)
      } else {
        0
      }

  decreases to - from

  if from < to { outside_column(bounds, x, from, to - 1) }
}

pub proof fn count_uncovered(window: Rect, bounds: Rect, rects: [Rect]) {
  claim window.count_squares((x, y) => bounds.has(x, y) and not is_covered(rects, x, y))
    == if window.intersection(bounds) is some(site) {
      site.area() - covered_squares(site, rects)
    } else {
      0
    }

  uncovered_columns(window, bounds, rects, window.east)
}

proof fn uncovered_columns(window: Rect, bounds: Rect, rects: [Rect], to: Int) {
  require window.west <= to <= window.east
  claim range_list(window.west, to).sum(
    x => range_list(window.south, window.north)
      .count(y => bounds.has(x, y) and not is_covered(rects, x, y))
  )
    == if window.intersection(bounds) is some(site) and site.west < to {
      (min(to, site.east) - site.west) * (site.north - site.south)
        - in_columns(site, rects, site.west, min(to, site.east))
    } else {
      0
    }

  decreases to - window.west

  if window.west < to {
    uncovered_columns(window, bounds, rects, to - 1)
    uncovered_column(bounds, rects, to - 1, window.south, window.north)
  }
}

proof fn uncovered_column(bounds: Rect, rects: [Rect], x: Int, from: Int, to: Int) {
  require from <= to

  spec south = max(from, bounds.south)
  spec north = min(to, bounds.north)
  claim range_list(from, to).count(y => bounds.has(x, y) and not is_covered(rects, x, y))
    == if bounds.west <= x < bounds.east and south < north {
      north - south - in_column(rects, x, south, north)
    } else {
      0
    }

  decreases to - from

  if from < to { uncovered_column(bounds, rects, x, from, to - 1) }
}

// A rectangle that's apart from the earlier ones adds all that's covered of it.
proof fn last_adds_its_cover(window: Rect, rects: [Rect], cover: [Rect]) {
  require last_is_apart(rects)

  spec last = rects[rects.size - 1]
  claim squares_under_both(window, rects, cover)
    == squares_under_both(window, rects[..rects.size - 1], cover)
      + if last.intersection(window) is some(piece) { covered_squares(piece, cover) } else { 0 }

  last_adds_cover_to_columns(window, rects, cover, window.east)
}

spec fn both_in_column(rects: [Rect], cover: [Rect], x: Int, from: Int, to: Int) -> Int {
  range_list(from, to).count(y => is_covered(rects, x, y) and is_covered(cover, x, y))
}

spec fn both_in_columns(window: Rect, rects: [Rect], cover: [Rect], to: Int) -> Int {
  range_list(window.west, to).sum(x => both_in_column(rects, cover, x, window.south, window.north))
}

proof fn last_adds_cover_to_columns(window: Rect, rects: [Rect], cover: [Rect], to: Int) {
  require last_is_apart(rects), window.west <= to <= window.east

  spec last = rects[rects.size - 1]
  claim both_in_columns(window, rects, cover, to)
    == both_in_columns(window, rects[..rects.size - 1], cover, to)
      + if last.intersection(window) is some(piece) and piece.west < to {
        in_columns(piece, cover, piece.west, min(to, piece.east))
      } else {
        0
      }

  decreases to - window.west

  if window.west < to {
    last_adds_cover_to_columns(window, rects, cover, to - 1)
    last_adds_cover_to_column(rects, cover, to - 1, window.south, window.north)
  }
}

proof fn last_adds_cover_to_column(rects: [Rect], cover: [Rect], x: Int, from: Int, to: Int) {
  require last_is_apart(rects), from <= to

  spec last = rects[rects.size - 1]
  spec south = max(from, last.south)
  spec north = min(to, last.north)
  claim both_in_column(rects, cover, x, from, to)
    == both_in_column(rects[..rects.size - 1], cover, x, from, to)
      + if last.west <= x < last.east and south < north {
        in_column(cover, x, south, north)
      } else {
        0
      }

  decreases to - from

  if from < to { last_adds_cover_to_column(rects, cover, x, from, to - 1) }
}

pub proof fn same_ground_counts_alike(window: Rect, a: [Rect], b: [Rect], cover: [Rect]) {
  require same_ground(a, b)
  claim covered_squares(window, a) == covered_squares(window, b)
  claim squares_under_both(window, a, cover) == squares_under_both(window, b, cover)
}

pub proof fn same_cover_counts_alike(window: Rect, rects: [Rect], a: [Rect], b: [Rect]) {
  require same_ground(a, b)
  claim squares_under_both(window, rects, a) == squares_under_both(window, rects, b)
}
