// Why the ranges of moves are just those that end in a setback.

part of suggestion

spec fn Moves.has(self, distance: Int) -> Bool { @from <= distance < @to }

spec fn is_among(distance: Int, ranges: [Moves]) -> Bool {
  any moves in ranges { moves.has(distance) }
}

// Whether the moved footprint has a square on the plot and in `rect` that's nearer than `setback`.
spec fn ends_in(
  rect: Rect,
  setback: Int,
  distance: Int,
  plot: Plot,
  boundary: Boundary,
  footprint: Rect,
) -> Bool {
  opaque

  (east, north) = shift(plot, boundary, distance)
  any x in footprint.west + east..footprint.east + east {
    any y in footprint.south + north..footprint.north + north {
      plot.bounds.has(x, y) and rect.has(x, y) and gap(plot, boundary, x, y) < setback
    }
  }
}

// Across the lane, only distances from the boundary matter. If the moved footprint has any such
// square, then one of two opposite corners of its overlap with `rect` is one.
proof fn corners_decide(
  rect: Rect,
  setback: Int,
  distance: Int,
  plot: Plot,
  boundary: Boundary,
  footprint: Rect,
) {
  require plot.bounds.contains(footprint), distance >= 0

  spec start = plot.distance(boundary, footprint) + distance
  claim ends_in(rect, setback, distance, plot, boundary, footprint)
    == (rect.intersection(lane(plot, boundary, footprint)) is some(piece)
      and max(start, plot.distance(boundary, piece)) < min(
        min(start + depth(plot, boundary, footprint), setback),
        plot.distance(boundary, piece) + depth(plot, boundary, piece),
      ))

  spec (east, north) = shift(plot, boundary, distance)
  spec x0 = max(max(footprint.west + east, rect.west), plot.bounds.west)
  spec y0 = max(max(footprint.south + north, rect.south), plot.bounds.south)
  spec x1 = min(min(footprint.east + east, rect.east), plot.bounds.east) - 1
  spec y1 = min(min(footprint.north + north, rect.north), plot.bounds.north) - 1
  prove if x0 <= x1 and y0 <= y1 { rect.has(x0, y0) and rect.has(x1, y1) }
  prove ends_in(rect, setback, distance, plot, boundary, footprint)
    == (x0 <= x1
      and y0 <= y1
      and min(gap(plot, boundary, x0, y0), gap(plot, boundary, x1, y1)) < setback)
}
