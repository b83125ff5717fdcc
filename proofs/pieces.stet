// Why it's enough to measure a part by its pieces, and those at their edges.

import ../coverage { is_covered }
import ../geometry { Rect }
import ../meaning { gap, has_true_part, is_in_part, is_least_gap, is_piece_of, reaches }
import ../plot { Boundary, Plot }
import ../rules { District }

pub proof fn pieces_are_true(district: District, plot: Plot, footprint: Rect, site: Rect) {
  require footprint.intersection(plot.bounds) == site

  spec pieces = district.rects.filter_map(rect => rect.intersection(site))
  claim has_true_part(pieces, district, plot, footprint)
  claim make_the_part(pieces, district, plot, footprint)

  pieces_match(district.rects, plot, footprint, site)
  pieces_make_the_part(pieces, district, plot, footprint)
}

proof fn pieces_match(rects: [Rect], plot: Plot, footprint: Rect, site: Rect) {
  require footprint.intersection(plot.bounds) == site

  spec pieces = rects.filter_map(rect => rect.intersection(site))
  spec reached = rects.filter(rect => reaches(rect, plot, footprint))
  claim pieces.size == reached.size
  claim every i, piece in pieces { is_piece_of(piece, reached[i], plot, footprint) }

  decreases rects.size

  if rects.last() is some(last) { pieces_match(rects[..rects.size - 1], plot, footprint, site) }
}

// Together, the pieces are just the footprint's part in the district.
pub spec fn make_the_part(pieces: [Rect], district: District, plot: Plot, footprint: Rect) -> Bool {
  (every piece in pieces { plot.bounds.contains(piece) and footprint.contains(piece) })
    and every x in footprint.west..footprint.east {
      every y in footprint.south..footprint.north {
        is_covered(pieces, x, y) == is_in_part(district, plot, footprint, x, y)
      }
    }
}

pub proof fn pieces_make_the_part(pieces: [Rect], district: District, plot: Plot, footprint: Rect) {
  require has_true_part(pieces, district, plot, footprint)
  claim make_the_part(pieces, district, plot, footprint)

  spec reached = district.rects.filter(rect => reaches(rect, plot, footprint))
  prove every i, piece in pieces { plot.bounds.contains(piece) and footprint.contains(piece) } by {
    piece_is_inside(piece, reached[i], plot, footprint)
  }
}

proof fn piece_is_inside(piece: Rect, rect: Rect, plot: Plot, footprint: Rect) {
  require is_piece_of(piece, rect, plot, footprint)
  claim plot.bounds.contains(piece) and footprint.contains(piece)

  prove piece.has(piece.west, piece.south) and piece.has(piece.east - 1, piece.north - 1)
}

// Whichever boundary it is, one of two opposite corners is a piece's nearest square.
proof fn nearest_corner(boundary: Boundary, plot: Plot, piece: Rect) {
  require plot.bounds.contains(piece)
  claim every x in piece.west..piece.east {
    every y in piece.south..piece.north {
      gap(plot, boundary, x, y) >= plot.distance(boundary, piece)
    }
  }

  claim gap(plot, boundary, piece.west, piece.south) == plot.distance(boundary, piece)
    or gap(plot, boundary, piece.east - 1, piece.north - 1) == plot.distance(boundary, piece)
}

pub proof fn nearest_piece(
  least: Int,
  boundary: Boundary,
  district: District,
  plot: Plot,
  footprint: Rect,
  pieces: [Rect],
) {
  require make_the_part(pieces, district, plot, footprint)
  require every piece in pieces { least <= plot.distance(boundary, piece) }
  require any piece in pieces { least == plot.distance(boundary, piece) }
  claim is_least_gap(least, boundary, district, plot, footprint)

  if pieces.first_where(piece => least == plot.distance(boundary, piece)) is some(piece) {
    nearest_corner(boundary, plot, piece)
  }
}
