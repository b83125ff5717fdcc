// Why the point of each piece that's nearest the ridge decides whether a roof is under a height
// limit.

import ../coverage { is_covered }
import ../geometry { Point, Rect }
import ../meaning { point_is_at_most, rises_above, square_is_at_most, top_at }
import ../plot { Plot, Proposal }
import ../roof { Roof }
import ../rules { District }
import ./pieces { make_the_part }

// The code measures down from the ridge, and meaning.stet up from the eaves.
pub proof fn drop_is_exact(proposal: Proposal, roof: Roof, height: Int, point: Point) {
  require proposal.roof == roof, proposal.footprint.has_point(point)

  spec drop = roof.drop_at(proposal.footprint, point)
  claim top_at(proposal, height, point.x, point.y)
    == (height * drop.denominator - drop.numerator, drop.denominator)
}

spec fn piece_is_at_most(level: Int, proposal: Proposal, height: Int, piece: Rect) -> Bool {
  opaque

  every x in piece.west..piece.east {
    every y in piece.south..piece.north { square_is_at_most(level, proposal, height, x, y) }
  }
}

proof fn rounded_drop_decides(
  level: Int,
  proposal: Proposal,
  roof: Roof,
  height: Int,
  point: Point,
) {
  require proposal.roof == roof, proposal.footprint.has_point(point)

  spec drop = roof.drop_at(proposal.footprint, point)
  claim point_is_at_most(level, proposal, height, point.x, point.y)
    == (height - drop.numerator / drop.denominator <= level)

  // The level is a whole number, so rounding the exact drop down loses nothing.
  drop_is_exact(proposal, roof, height, point)
}

proof fn nearest_is_highest(
  level: Int,
  proposal: Proposal,
  roof: Roof,
  height: Int,
  piece: Rect,
  point: Point,
) {
  spec highest = roof.ridge.nearest_point(piece)

  require proposal.roof == roof, proposal.footprint.contains(piece), piece.has_point(point)
  require point_is_at_most(level, proposal, height, highest.x, highest.y)

  claim point_is_at_most(level, proposal, height, point.x, point.y)

  rounded_drop_decides(level, proposal, roof, height, highest)
  rounded_drop_decides(level, proposal, roof, height, point)
  spec least = roof.drop_at(proposal.footprint, highest)
  spec drop = roof.drop_at(proposal.footprint, point)
  prove least.numerator == 0
    or (least.denominator == drop.denominator and least.numerator <= drop.numerator)
}

proof fn highest_decides_piece(
  level: Int,
  proposal: Proposal,
  roof: Roof,
  height: Int,
  piece: Rect,
) {
  require proposal.roof == roof, proposal.footprint.contains(piece)

  spec highest = roof.ridge.nearest_point(piece)
  claim piece_is_at_most(level, proposal, height, piece)
    == (height - roof.least_drop(proposal.footprint, piece) <= level)

  rounded_drop_decides(level, proposal, roof, height, highest)
  if point_is_at_most(level, proposal, height, highest.x, highest.y) {
    prove every x in piece.west..piece.east {
      every y in piece.south..piece.north { square_is_at_most(level, proposal, height, x, y) }
    } by {
      nearest_is_highest(level, proposal, roof, height, piece, Point { x: x + 1, y })
      nearest_is_highest(level, proposal, roof, height, piece, Point { x, y: y + 1 })
    }
  }
}

proof fn pieces_decide_level(
  level: Int,
  district: District,
  plot: Plot,
  proposal: Proposal,
  height: Int,
  pieces: [Rect],
) {
  require make_the_part(pieces, district, plot, proposal.footprint)
  claim rises_above(level, district, plot, proposal, height)
    == any piece in pieces { not piece_is_at_most(level, proposal, height, piece) }
}

pub proof fn peak_decides(
  level: Int,
  district: District,
  plot: Plot,
  proposal: Proposal,
  height: Int,
  pieces: [Rect],
) {
  require not pieces.is_empty(), make_the_part(pieces, district, plot, proposal.footprint)
  claim rises_above(level, district, plot, proposal, height)
    == (proposal.peak(pieces) + height - proposal.height > level)

  if proposal.roof is some(roof) {
    pieces_decide_level(level, district, plot, proposal, height, pieces)
    prove every piece in pieces {
      piece_is_at_most(level, proposal, height, piece)
        == (height - roof.least_drop(proposal.footprint, piece) <= level)
    } by {
      highest_decides_piece(level, proposal, roof, height, piece)
    }
  } else {
    prove is_covered(pieces, pieces[0].west, pieces[0].south)
  }
}
