// Lemmas about counting covered squares.

part of coverage

proof fn skip_gap(rects: [Rect], x: Int, start: Int, from: Int, to: Int) {
  require start <= from <= to, every y in from..to { not is_covered(rects, x, y) }
  claim in_column(rects, x, start, to) == in_column(rects, x, start, from)
  decreases to - from

  if from < to { skip_gap(rects, x, start, from, to - 1) }
}

proof fn add_run(rects: [Rect], x: Int, start: Int, from: Int, to: Int) {
  require start <= from <= to, every y in from..to { is_covered(rects, x, y) }
  claim in_column(rects, x, start, to) == in_column(rects, x, start, from) + to - from
  decreases to - from

  if from < to { add_run(rects, x, start, from, to - 1) }
}

proof fn same_column(a: [Rect], a_x: Int, b: [Rect], b_x: Int, from: Int, to: Int) {
  require every y in from..to { is_covered(a, a_x, y) == is_covered(b, b_x, y) }
  claim in_column(a, a_x, from, to) == in_column(b, b_x, from, to)
  decreases to - from

  if from < to { same_column(a, a_x, b, b_x, from, to - 1) }
}

// Where no rectangle starts or ends, each column counts the same as the first.
proof fn add_strip(window: Rect, rects: [Rect], inside: [Rect], from: Int, to: Int) {
  require window.west <= from <= to <= window.east
  require every rect in inside { rects.has(rect) }
  require every rect in rects {
    if rect.overlaps(window) { inside.has(rect) }
  }

  require every rect in inside { not from < rect.west < to and not from < rect.east < to }
  claim in_columns(window, rects, window.west, to)
    == in_columns(window, rects, window.west, from)
      + (to - from) * in_column(inside, from, window.south, window.north)
  decreases to - from

  if from < to {
    add_strip(window, rects, inside, from, to - 1)
    same_column(rects, to - 1, inside, from, window.south, window.north)
  }
}
