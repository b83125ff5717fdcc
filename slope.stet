// The geometry of slopes and pitch limits: how tall a box may be, and how far its roof may rise.

import ./geometry { Point, Rect, max_length }
import ./meaning {
  breaks, face_width, gap, is_in_part, is_least_gap, is_too_steep, point_gap, point_is_under,
  square_is_under,
}
import ./plot { Distance, Plot, Proposal }
import ./proofs/peak { drop_is_exact }
import ./proofs/pieces { make_the_part, nearest_piece }
import ./roof { Drop, Ridge, Roof }
import ./rules { District, Pitch, Slope }

part proofs/slope

// No slope allows a greater height. By their types, its base is at most `max_length`, and its climb
// and a roof's drop are each at most twice the square of that. This fits in an Int with room to
// spare, so the sums that use such a height can't overflow.
const max_under_slope = 5 * max_length * max_length

// Returns the greatest height at which the box would stay under a slope over all of `pieces`,
// whether it has a roof or a flat top.
pub fn tallest_box(slope: Slope, plot: Plot, proposal: Proposal, pieces: [Rect]) -> Int {
  proved require not pieces.is_empty()
  proved require every piece in pieces {
    plot.bounds.contains(piece) and proposal.footprint.contains(piece)
  }

  claim 0 <= result <= max_under_slope
  claim if proposal.roof is some(roof) {
    (every piece in pieces {
      result <= tallest_roof_over_piece(slope, piece, plot, proposal.footprint, roof)
    })
      and any piece in pieces {
        result == tallest_roof_over_piece(slope, piece, plot, proposal.footprint, roof)
      }
  } else {
    result == tallest_flat_top(slope, plot.least_distance(slope.from, pieces))
  }

  roof = proposal.roof else return tallest_flat_top(slope, plot.least_distance(slope.from, pieces))

  var tallest = tallest_roof_over_piece(slope, pieces[0], plot, proposal.footprint, roof)
  for piece in pieces {
    tallest = min(tallest, tallest_roof_over_piece(slope, piece, plot, proposal.footprint, roof))
  }

  tallest
}

// Returns the greatest height at which a box's roof would stay under a slope over one piece.
//
// A roof that's raised first touches the slope either where it's highest, or straight from there
// toward the boundary, at the piece's edge.
fn tallest_roof_over_piece(
  slope: Slope,
  piece: Rect,
  plot: Plot,
  footprint: Rect,
  roof: Roof,
) -> Int {
  proved require roof.ridge.is_over(footprint),
    footprint.contains(piece),
    plot.bounds.contains(piece)
  claim 0 <= result <= max_under_slope

  highest = roof.ridge.nearest_point(piece)
  edge = plot.toward(slope.from, piece, highest)
  (to_highest, to_edge) =
    (plot.distance_to(slope.from, highest), plot.distance_to(slope.from, edge))
  min(
    tallest_roof_at_point(slope, to_highest, roof.drop_at(footprint, highest)),
    tallest_roof_at_point(slope, to_edge, roof.drop_at(footprint, edge)),
  )
}

// Returns the greatest height at which a box's roof would stay under a slope at one point, which
// is `distance` from the boundary and `drop` below the ridge.
//
// That's the slope's height there plus the drop. Only the sum is rounded down, since the two
// fractions may add up to a centimeter.
fn tallest_roof_at_point(slope: Slope, distance: Distance, drop: Drop) -> Int {
  claim 0 <= result <= max_under_slope

  sum = i128(distance * slope.rise) * drop.denominator + i128(drop.numerator) * slope.run
  slope.base + Int(sum / (drop.denominator * slope.run))
}

// Returns the greatest height at which a flat top would stay under a slope, if its nearest side
// is `distance` from the boundary. It rounds down, since the next whole height would stick through.
fn tallest_flat_top(slope: Slope, distance: Distance) -> Int {
  slope.base + distance * slope.rise / slope.run
}

// Returns the greatest rise that would keep a pitch limit over `pieces`, with the same ridge. A
// flat top has no ridge, so it gets its own rise of 0.
pub fn greatest_rise(pitch: Pitch, proposal: Proposal, pieces: [Rect]) -> Int {
  proved require not pieces.is_empty(), every piece in pieces { proposal.footprint.contains(piece) }

  roof = proposal.roof else return 0
  roof.ridge.narrowest_over(proposal.footprint, pieces) * pitch.rise / pitch.run
}
