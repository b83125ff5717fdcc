// Why one or two points of each piece decide whether a box keeps a slope or a pitch limit.

part of slope

// --- Slopes over a flat top ---

// A slope is lowest over the nearest square, which decides for a flat top.
proof fn nearest_decides_slope(
  slope: Slope,
  least: Distance,
  district: District,
  plot: Plot,
  proposal: Proposal,
  height: Int,
) {
  require proposal.roof is none, is_least_gap(least, slope.from, district, plot, proposal.footprint)
  claim breaks(:slope(slope), district, plot, proposal, height)
    == (height > tallest_flat_top(slope, least))

  spec footprint = proposal.footprint
  prove every x in footprint.west..footprint.east {
    every y in footprint.south..footprint.north {
      square_is_under(slope, plot, proposal, height, x, y)
        == ((height - slope.base) * slope.run <= gap(plot, slope.from, x, y) * slope.rise)
    }
  } by {
    flat_square_is_under(slope, plot, proposal, height, x, y)
  }
}

pub proof fn flat_square_is_under(
  slope: Slope,
  plot: Plot,
  proposal: Proposal,
  height: Int,
  x: Int,
  y: Int,
) {
  require proposal.roof is none
  claim square_is_under(slope, plot, proposal, height, x, y)
    == ((height - slope.base) * slope.run <= gap(plot, slope.from, x, y) * slope.rise)
}

// --- Slopes over a roof ---

// How far a point is from the ridge, across the ground.
spec fn from_ridge(ridge: Ridge, x: Int, y: Int) -> Int {
  match ridge {
    :north_south(at) => (x - at).abs()
    :east_west(at) => (y - at).abs()
  }
}

spec fn piece_is_under(
  slope: Slope,
  plot: Plot,
  proposal: Proposal,
  height: Int,
  piece: Rect,
) -> Bool {
  opaque

  every x in piece.west..piece.east {
    every y in piece.south..piece.north { square_is_under(slope, plot, proposal, height, x, y) }
  }
}

// Whether a face that's `width` wide is under a slope, at a point that's `distance` from the
// boundary and `across` from the ridge.
spec fn face_is_under(
  slope: Slope,
  rise: Int,
  width: Int,
  height: Int,
  distance: Int,
  across: Int,
) -> Bool {
  (height - slope.base) * width * slope.run
    <= distance * (slope.rise * width) + across * (rise * slope.run)
}

// The ridge belongs to both faces.
proof fn is_under_on_face(
  slope: Slope,
  plot: Plot,
  proposal: Proposal,
  roof: Roof,
  height: Int,
  point: Point,
  width: Int,
) {
  spec across = from_ridge(roof.ridge, point.x, point.y)

  require proposal.roof == roof, proposal.footprint.has_point(point), width >= 1
  require across == 0 or width == roof.drop_at(proposal.footprint, point).denominator

  claim point_is_under(slope, plot, proposal, height, point.x, point.y) == face_is_under(
    slope,
    roof.rise,
    width,
    height,
    point_gap(plot, slope.from, point.x, point.y),
    across,
  )

  drop_is_exact(proposal, roof, height, point)
  prove roof.drop_at(proposal.footprint, point).numerator == roof.rise * across
}

proof fn rounded_sum_decides(
  slope: Slope,
  plot: Plot,
  proposal: Proposal,
  roof: Roof,
  height: Int,
  point: Point,
) {
  require proposal.roof == roof, proposal.footprint.has_point(point), plot.bounds.has_point(point)

  spec distance = plot.distance_to(slope.from, point)
  spec drop = roof.drop_at(proposal.footprint, point)
  claim point_is_under(slope, plot, proposal, height, point.x, point.y)
    == (height <= tallest_roof_at_point(slope, distance, drop))

  prove point_gap(plot, slope.from, point.x, point.y) == distance
  drop_is_exact(proposal, roof, height, point)
}

// There's more room further from the boundary, and further from the ridge.
proof fn further_is_under(
  slope: Slope,
  rise: Int,
  width: Int,
  height: Int,
  near: (Int, Int),
  far: (Int, Int),
) {
  require rise >= 0, width >= 0, near.0 <= far.0, near.1 <= far.1
  require face_is_under(slope, rise, width, height, near.0, near.1)
  claim face_is_under(slope, rise, width, height, far.0, far.1)
}

// Going straight down a face toward the boundary, the room changes evenly.
proof fn between_is_under(
  slope: Slope,
  rise: Int,
  width: Int,
  height: Int,
  distance: Int,
  across: Int,
  up: Int,
  down: Int,
) {
  require up >= 0, down >= 0
  require face_is_under(slope, rise, width, height, distance + up, across - up)
  require face_is_under(slope, rise, width, height, distance - down, across + down)
  claim face_is_under(slope, rise, width, height, distance, across)

  spec (of_slope, of_roof) = (slope.rise * width, rise * slope.run)
  if of_slope <= of_roof {
    mul_monotonic(of_slope, of_roof, up)
  } else {
    mul_monotonic(of_roof, of_slope, down)
  }
}

proof fn two_points_are_tightest(
  slope: Slope,
  plot: Plot,
  proposal: Proposal,
  roof: Roof,
  height: Int,
  piece: Rect,
  point: Point,
) {
  spec highest = roof.ridge.nearest_point(piece)
  spec edge = plot.toward(slope.from, piece, highest)

  require proposal.roof == roof, proposal.footprint.contains(piece), piece.has_point(point)
  require point_is_under(slope, plot, proposal, height, highest.x, highest.y)
  require point_is_under(slope, plot, proposal, height, edge.x, edge.y)

  claim point_is_under(slope, plot, proposal, height, point.x, point.y)

  spec width = roof.drop_at(proposal.footprint, point).denominator
  spec here = place_of(point, slope, plot, roof)
  spec top = place_of(highest, slope, plot, roof)
  spec near = place_of(edge, slope, plot, roof)
  is_under_on_face(slope, plot, proposal, roof, height, point, width)
  is_under_on_face(slope, plot, proposal, roof, height, highest, width)

  // No point is nearer the ridge than the one, or nearer the boundary than the other.
  prove top.1 <= here.1 and near.0 <= here.0
  if top.0 <= here.0 {
    further_is_under(slope, roof.rise, width, height, top, here)
  } else {
    is_under_on_face(slope, plot, proposal, roof, height, edge, width)
    if near.1 <= here.1 {
      further_is_under(slope, roof.rise, width, height, near, here)
    } else {
      prove here.0 + here.1 == top.0 + top.1 and here.0 + here.1 == near.0 + near.1
      between_is_under(
        slope,
        roof.rise,
        width,
        height,
        here.0,
        here.1,
        top.0 - here.0,
        here.0 - near.0,
      )
    }
  }
}

// A point's distances from the slope's boundary and from the ridge.
spec fn place_of(point: Point, slope: Slope, plot: Plot, roof: Roof) -> (Int, Int) {
  (point_gap(plot, slope.from, point.x, point.y), from_ridge(roof.ridge, point.x, point.y))
}

proof fn two_points_decide_piece(
  slope: Slope,
  plot: Plot,
  proposal: Proposal,
  roof: Roof,
  height: Int,
  piece: Rect,
) {
  require proposal.roof == roof, proposal.footprint.contains(piece), plot.bounds.contains(piece)
  claim piece_is_under(slope, plot, proposal, height, piece)
    == (height <= tallest_roof_over_piece(slope, piece, plot, proposal.footprint, roof))

  spec highest = roof.ridge.nearest_point(piece)
  spec edge = plot.toward(slope.from, piece, highest)
  rounded_sum_decides(slope, plot, proposal, roof, height, highest)
  rounded_sum_decides(slope, plot, proposal, roof, height, edge)
  if piece_is_under(slope, plot, proposal, height, piece) {
    corners_are_under(slope, plot, proposal, height, piece, highest)
    corners_are_under(slope, plot, proposal, height, piece, edge)
  }

  if height <= tallest_roof_over_piece(slope, piece, plot, proposal.footprint, roof) {
    prove every x in piece.west..piece.east {
      every y in piece.south..piece.north { square_is_under(slope, plot, proposal, height, x, y) }
    } by {
      two_points_are_tightest(slope, plot, proposal, roof, height, piece, Point { x, y })
      two_points_are_tightest(slope, plot, proposal, roof, height, piece, Point { x: x + 1, y })
      two_points_are_tightest(slope, plot, proposal, roof, height, piece, Point { x, y: y + 1 })
      two_points_are_tightest(slope, plot, proposal, roof, height, piece, Point {
        x: x + 1,
        y: y + 1,
      })
    }
  }
}

proof fn corners_are_under(
  slope: Slope,
  plot: Plot,
  proposal: Proposal,
  height: Int,
  piece: Rect,
  point: Point,
) {
  require piece_is_under(slope, plot, proposal, height, piece), piece.has_point(point)
  claim point_is_under(slope, plot, proposal, height, point.x, point.y)

  spec (x, y) = (min(point.x, piece.east - 1), min(point.y, piece.north - 1))

  // The point is a corner of this square of the piece.
  prove square_is_under(slope, plot, proposal, height, x, y)
}

// --- Slopes over a whole part ---

proof fn pieces_decide_slope(
  slope: Slope,
  district: District,
  plot: Plot,
  proposal: Proposal,
  height: Int,
  pieces: [Rect],
) {
  require make_the_part(pieces, district, plot, proposal.footprint)
  claim breaks(:slope(slope), district, plot, proposal, height)
    == any piece in pieces { not piece_is_under(slope, plot, proposal, height, piece) }
}

pub proof fn tallest_decides_slope(
  slope: Slope,
  district: District,
  plot: Plot,
  proposal: Proposal,
  height: Int,
  pieces: [Rect],
) {
  require not pieces.is_empty(), make_the_part(pieces, district, plot, proposal.footprint)
  claim breaks(:slope(slope), district, plot, proposal, height)
    == (height > tallest_box(slope, plot, proposal, pieces))

  if proposal.roof is some(roof) {
    pieces_decide_slope(slope, district, plot, proposal, height, pieces)
    prove every piece in pieces {
      piece_is_under(slope, plot, proposal, height, piece)
        == (height <= tallest_roof_over_piece(slope, piece, plot, proposal.footprint, roof))
    } by {
      two_points_decide_piece(slope, plot, proposal, roof, height, piece)
    }
  } else {
    spec least = plot.least_distance(slope.from, pieces)
    nearest_piece(least, slope.from, district, plot, proposal.footprint, pieces)
    nearest_decides_slope(slope, least, district, plot, proposal, height)
  }
}

// --- Pitch limits ---

proof fn narrowest_decides_piece(ridge: Ridge, footprint: Rect, piece: Rect) {
  require ridge.is_over(footprint), footprint.contains(piece)

  spec narrowest = ridge.narrowest_face(footprint, piece)
  claim every x in piece.west..piece.east {
    every y in piece.south..piece.north { face_width(footprint, ridge, x, y) >= narrowest }
  }

  claim face_width(footprint, ridge, piece.west, piece.south) == narrowest
    or face_width(footprint, ridge, piece.east - 1, piece.north - 1) == narrowest
}

pub proof fn narrowest_decides_pitch(
  rise: Int,
  pitch: Pitch,
  district: District,
  plot: Plot,
  proposal: Proposal,
  roof: Roof,
  pieces: [Rect],
) {
  spec footprint = proposal.footprint
  spec greatest = greatest_rise(pitch, proposal, pieces)

  require proposal.roof == roof,
    not pieces.is_empty(),
    make_the_part(pieces, district, plot, footprint)

  claim is_too_steep(rise, pitch, district, plot, footprint, roof.ridge) == (rise > greatest)

  spec narrowest = roof.ridge.narrowest_over(footprint, pieces)
  quotient_bound(narrowest * pitch.rise, pitch.run, rise)
  prove every x in footprint.west..footprint.east {
    every y in footprint.south..footprint.north {
      if is_in_part(district, plot, footprint, x, y) {
        narrowest * pitch.rise <= face_width(footprint, roof.ridge, x, y) * pitch.rise
      }
    }
  }

  if pieces.first_where(piece => narrowest == roof.ridge.narrowest_face(footprint, piece))
      is some(piece) {
    narrowest_decides_piece(roof.ridge, footprint, piece)
  }
}
