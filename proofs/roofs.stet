// Why one or two points of each piece decide whether a roof is under a limit.

part of rules

// The code measures down from the ridge, and meaning.stet up from the eaves.
proof fn drop_is_exact(proposal: Proposal, roof: Roof, height: Int, point: Point) {
  require proposal.roof == roof, proposal.footprint.has_point(point)

  spec drop = roof.drop_at(proposal.footprint, point)
  claim top_at(proposal, height, point.x, point.y)
    == (height * drop.denominator - drop.numerator, drop.denominator)
}

// How far a point is from the ridge, across the ground.
spec fn from_ridge(ridge: Ridge, x: Int, y: Int) -> Int {
  match ridge {
    :north_south(at) => (x - at).abs()
    :east_west(at) => (y - at).abs()
  }
}

// Height limits

spec fn piece_is_at_most(level: Int, proposal: Proposal, height: Int, piece: Rect) -> Bool {
  opaque

  every x in piece.west..piece.east {
    every y in piece.south..piece.north { square_is_at_most(level, proposal, height, x, y) }
  }
}

proof fn rounded_drop_decides(
  level: Int,
  proposal: Proposal,
  roof: Roof,
  height: Int,
  point: Point,
) {
  require proposal.roof == roof, proposal.footprint.has_point(point)

  spec drop = roof.drop_at(proposal.footprint, point)
  claim point_is_at_most(level, proposal, height, point.x, point.y)
    == (height - drop.numerator / drop.denominator <= level)

  drop_is_exact(proposal, roof, height, point)
}

proof fn nearest_is_highest(
  level: Int,
  proposal: Proposal,
  roof: Roof,
  height: Int,
  piece: Rect,
  point: Point,
) {
  spec highest = roof.ridge.nearest_point(piece)

  require proposal.roof == roof, proposal.footprint.contains(piece), piece.has_point(point)
  require point_is_at_most(level, proposal, height, highest.x, highest.y)

  claim point_is_at_most(level, proposal, height, point.x, point.y)

  rounded_drop_decides(level, proposal, roof, height, highest)
  rounded_drop_decides(level, proposal, roof, height, point)
  spec least = roof.drop_at(proposal.footprint, highest)
  spec drop = roof.drop_at(proposal.footprint, point)
  prove least.numerator == 0
    or (least.denominator == drop.denominator and least.numerator <= drop.numerator)
}

proof fn highest_decides_piece(
  level: Int,
  proposal: Proposal,
  roof: Roof,
  height: Int,
  piece: Rect,
) {
  require proposal.roof == roof, proposal.footprint.contains(piece)

  spec highest = roof.ridge.nearest_point(piece)
  claim piece_is_at_most(level, proposal, height, piece)
    == (height - roof.least_drop(proposal.footprint, piece) <= level)

  rounded_drop_decides(level, proposal, roof, height, highest)
  if point_is_at_most(level, proposal, height, highest.x, highest.y) {
    prove every x in piece.west..piece.east {
      every y in piece.south..piece.north { square_is_at_most(level, proposal, height, x, y) }
    } by {
      nearest_is_highest(level, proposal, roof, height, piece, Point { x: x + 1, y })
      nearest_is_highest(level, proposal, roof, height, piece, Point { x, y: y + 1 })
    }
  }
}

proof fn pieces_decide_level(
  level: Int,
  district: District,
  plot: Plot,
  proposal: Proposal,
  height: Int,
  pieces: [Rect],
) {
  require make_the_part(pieces, district, plot, proposal.footprint)
  claim rises_above(level, district, plot, proposal, height)
    == any piece in pieces { not piece_is_at_most(level, proposal, height, piece) }
}

proof fn peak_decides(
  level: Int,
  district: District,
  plot: Plot,
  proposal: Proposal,
  height: Int,
  pieces: [Rect],
) {
  require not pieces.is_empty(), make_the_part(pieces, district, plot, proposal.footprint)
  claim rises_above(level, district, plot, proposal, height)
    == (proposal.peak(pieces) + height - proposal.height > level)

  if proposal.roof is some(roof) {
    pieces_decide_level(level, district, plot, proposal, height, pieces)
    prove every piece in pieces {
      piece_is_at_most(level, proposal, height, piece)
        == (height - roof.least_drop(proposal.footprint, piece) <= level)
    } by {
      highest_decides_piece(level, proposal, roof, height, piece)
    }
  } else {
    prove is_covered(pieces, pieces[0].west, pieces[0].south)
  }
}

// Slopes

spec fn piece_is_under(
  slope: Slope,
  plot: Plot,
  proposal: Proposal,
  height: Int,
  piece: Rect,
) -> Bool {
  opaque

  every x in piece.west..piece.east {
    every y in piece.south..piece.north { square_is_under(slope, plot, proposal, height, x, y) }
  }
}

// Whether a face that's `width` wide is under a slope, at a point that's `distance` from the
// boundary and `across` from the ridge.
spec fn face_is_under(
  slope: Slope,
  rise: Int,
  width: Int,
  height: Int,
  distance: Int,
  across: Int,
) -> Bool {
  (height - slope.base) * width * slope.run
    <= distance * (slope.rise * width) + across * (rise * slope.run)
}

// The ridge belongs to both faces.
proof fn is_under_on_face(
  slope: Slope,
  plot: Plot,
  proposal: Proposal,
  roof: Roof,
  height: Int,
  point: Point,
  width: Int,
) {
  spec across = from_ridge(roof.ridge, point.x, point.y)

  require proposal.roof == roof, proposal.footprint.has_point(point), width >= 1
  require across == 0 or width == roof.drop_at(proposal.footprint, point).denominator

  claim point_is_under(slope, plot, proposal, height, point.x, point.y) == face_is_under(
    slope,
    roof.rise,
    width,
    height,
    point_gap(plot, slope.from, point.x, point.y),
    across,
  )

  drop_is_exact(proposal, roof, height, point)
  prove roof.drop_at(proposal.footprint, point).numerator == roof.rise * across
}

proof fn rounded_sum_decides(
  slope: Slope,
  plot: Plot,
  proposal: Proposal,
  roof: Roof,
  height: Int,
  point: Point,
) {
  require proposal.roof == roof, proposal.footprint.has_point(point), plot.bounds.has_point(point)

  spec distance = plot.distance_to(slope.from, point)
  spec drop = roof.drop_at(proposal.footprint, point)
  claim point_is_under(slope, plot, proposal, height, point.x, point.y)
    == (height <= slope.tallest_roof_at_point(distance, drop))

  prove point_gap(plot, slope.from, point.x, point.y) == distance
  drop_is_exact(proposal, roof, height, point)
}

// There's more room further from the boundary, and further from the ridge.
proof fn further_is_under(
  slope: Slope,
  rise: Int,
  width: Int,
  height: Int,
  near: (Int, Int),
  far: (Int, Int),
) {
  require rise >= 0, width >= 0, near.0 <= far.0, near.1 <= far.1
  require face_is_under(slope, rise, width, height, near.0, near.1)
  claim face_is_under(slope, rise, width, height, far.0, far.1)
}

// Going straight down a face toward the boundary, the room changes evenly.
proof fn between_is_under(
  slope: Slope,
  rise: Int,
  width: Int,
  height: Int,
  distance: Int,
  across: Int,
  up: Int,
  down: Int,
) {
  require up >= 0, down >= 0
  require face_is_under(slope, rise, width, height, distance + up, across - up)
  require face_is_under(slope, rise, width, height, distance - down, across + down)
  claim face_is_under(slope, rise, width, height, distance, across)

  spec (of_slope, of_roof) = (slope.rise * width, rise * slope.run)
  if of_slope <= of_roof {
    mul_monotonic(of_slope, of_roof, up)
  } else {
    mul_monotonic(of_roof, of_slope, down)
  }
}

proof fn two_points_are_tightest(
  slope: Slope,
  plot: Plot,
  proposal: Proposal,
  roof: Roof,
  height: Int,
  piece: Rect,
  point: Point,
) {
  spec highest = roof.ridge.nearest_point(piece)
  spec edge = plot.toward(slope.from, piece, highest)

  require proposal.roof == roof, proposal.footprint.contains(piece), piece.has_point(point)
  require point_is_under(slope, plot, proposal, height, highest.x, highest.y)
  require point_is_under(slope, plot, proposal, height, edge.x, edge.y)

  claim point_is_under(slope, plot, proposal, height, point.x, point.y)

  spec width = roof.drop_at(proposal.footprint, point).denominator
  spec here = place_of(point, slope, plot, roof)
  spec top = place_of(highest, slope, plot, roof)
  spec near = place_of(edge, slope, plot, roof)
  is_under_on_face(slope, plot, proposal, roof, height, point, width)
  is_under_on_face(slope, plot, proposal, roof, height, highest, width)

  // No point is nearer the ridge than the one, or nearer the boundary than the other.
  prove top.1 <= here.1 and near.0 <= here.0
  if top.0 <= here.0 {
    further_is_under(slope, roof.rise, width, height, top, here)
  } else {
    is_under_on_face(slope, plot, proposal, roof, height, edge, width)
    if near.1 <= here.1 {
      further_is_under(slope, roof.rise, width, height, near, here)
    } else {
      prove here.0 + here.1 == top.0 + top.1 and here.0 + here.1 == near.0 + near.1
      between_is_under(
        slope,
        roof.rise,
        width,
        height,
        here.0,
        here.1,
        top.0 - here.0,
        here.0 - near.0,
      )
    }
  }
}

// A point's distances from the slope's boundary and from the ridge.
spec fn place_of(point: Point, slope: Slope, plot: Plot, roof: Roof) -> (Int, Int) {
  (point_gap(plot, slope.from, point.x, point.y), from_ridge(roof.ridge, point.x, point.y))
}

proof fn two_points_decide_piece(
  slope: Slope,
  plot: Plot,
  proposal: Proposal,
  roof: Roof,
  height: Int,
  piece: Rect,
) {
  require proposal.roof == roof, proposal.footprint.contains(piece), plot.bounds.contains(piece)
  claim piece_is_under(slope, plot, proposal, height, piece)
    == (height <= slope.tallest_roof_over_piece(piece, plot, proposal.footprint, roof))

  spec highest = roof.ridge.nearest_point(piece)
  spec edge = plot.toward(slope.from, piece, highest)
  rounded_sum_decides(slope, plot, proposal, roof, height, highest)
  rounded_sum_decides(slope, plot, proposal, roof, height, edge)
  if piece_is_under(slope, plot, proposal, height, piece) {
    corners_are_under(slope, plot, proposal, height, piece, highest)
    corners_are_under(slope, plot, proposal, height, piece, edge)
  }

  if height <= slope.tallest_roof_over_piece(piece, plot, proposal.footprint, roof) {
    prove every x in piece.west..piece.east {
      every y in piece.south..piece.north { square_is_under(slope, plot, proposal, height, x, y) }
    } by {
      two_points_are_tightest(slope, plot, proposal, roof, height, piece, Point { x, y })
      two_points_are_tightest(slope, plot, proposal, roof, height, piece, Point { x: x + 1, y })
      two_points_are_tightest(slope, plot, proposal, roof, height, piece, Point { x, y: y + 1 })
      two_points_are_tightest(slope, plot, proposal, roof, height, piece, Point {
        x: x + 1,
        y: y + 1,
      })
    }
  }
}

proof fn corners_are_under(
  slope: Slope,
  plot: Plot,
  proposal: Proposal,
  height: Int,
  piece: Rect,
  point: Point,
) {
  require piece_is_under(slope, plot, proposal, height, piece), piece.has_point(point)
  claim point_is_under(slope, plot, proposal, height, point.x, point.y)

  spec (x, y) = (min(point.x, piece.east - 1), min(point.y, piece.north - 1))

  // The point is a corner of this square of the piece.
  prove square_is_under(slope, plot, proposal, height, x, y)
}

proof fn pieces_decide_slope(
  slope: Slope,
  district: District,
  plot: Plot,
  proposal: Proposal,
  height: Int,
  pieces: [Rect],
) {
  require make_the_part(pieces, district, plot, proposal.footprint)
  claim breaks(:slope(slope), district, plot, proposal, height)
    == any piece in pieces { not piece_is_under(slope, plot, proposal, height, piece) }
}

proof fn tallest_decides_slope(
  slope: Slope,
  district: District,
  plot: Plot,
  proposal: Proposal,
  height: Int,
  pieces: [Rect],
) {
  require not pieces.is_empty(), make_the_part(pieces, district, plot, proposal.footprint)
  claim breaks(:slope(slope), district, plot, proposal, height)
    == (height > slope.tallest_box(plot, proposal, pieces))

  if proposal.roof is some(roof) {
    pieces_decide_slope(slope, district, plot, proposal, height, pieces)
    prove every piece in pieces {
      piece_is_under(slope, plot, proposal, height, piece)
        == (height <= slope.tallest_roof_over_piece(piece, plot, proposal.footprint, roof))
    } by {
      two_points_decide_piece(slope, plot, proposal, roof, height, piece)
    }
  } else {
    spec least = plot.least_distance(slope.from, pieces)
    nearest_piece(least, slope.from, district, plot, proposal.footprint, pieces)
    nearest_decides_slope(slope, least, district, plot, proposal, height)
  }
}

// Pitch limits

proof fn narrowest_decides_piece(ridge: Ridge, footprint: Rect, piece: Rect) {
  require ridge.is_over(footprint), footprint.contains(piece)

  spec narrowest = ridge.narrowest_face(footprint, piece)
  claim every x in piece.west..piece.east {
    every y in piece.south..piece.north { face_width(footprint, ridge, x, y) >= narrowest }
  }

  claim face_width(footprint, ridge, piece.west, piece.south) == narrowest
    or face_width(footprint, ridge, piece.east - 1, piece.north - 1) == narrowest
}

proof fn narrowest_decides_pitch(
  rise: Int,
  pitch: Pitch,
  district: District,
  plot: Plot,
  proposal: Proposal,
  roof: Roof,
  pieces: [Rect],
) {
  spec footprint = proposal.footprint
  spec greatest = pitch.greatest_rise(proposal, pieces)

  require proposal.roof == roof,
    not pieces.is_empty(),
    make_the_part(pieces, district, plot, footprint)

  claim is_too_steep(rise, pitch, district, plot, footprint, roof.ridge) == (rise > greatest)

  spec narrowest = roof.ridge.narrowest_over(footprint, pieces)
  quotient_bound(narrowest * pitch.rise, pitch.run, rise)
  prove every x in footprint.west..footprint.east {
    every y in footprint.south..footprint.north {
      if is_in_part(district, plot, footprint, x, y) {
        narrowest * pitch.rise <= face_width(footprint, roof.ridge, x, y) * pitch.rise
      }
    }
  }

  if pieces.first_where(piece => narrowest == roof.ridge.narrowest_face(footprint, piece))
      is some(piece) {
    narrowest_decides_piece(roof.ridge, footprint, piece)
  }
}

// Each of the rules that go by the roof, in the terms that `measure` needs.
proof fn roof_decides(
  rule: Rule,
  district: District,
  plot: Plot,
  proposal: Proposal,
  height: Int,
  pieces: [Rect],
) {
  require not pieces.is_empty(), make_the_part(pieces, district, plot, proposal.footprint)

  spec is_broken = breaks(rule, district, plot, proposal, height)
  claim match rule {
    :max_height(limit) => is_broken == (proposal.peak(pieces) + height - proposal.height > limit)
    :slope(slope) => is_broken == (height > slope.tallest_box(plot, proposal, pieces))
    :max_pitch(pitch) => is_broken == (proposal.rise() > pitch.greatest_rise(proposal, pieces))
    else => true
  }

  if rule is :max_height(limit) {
    peak_decides(limit, district, plot, proposal, height, pieces)
  }

  if rule is :slope(slope) {
    tallest_decides_slope(slope, district, plot, proposal, height, pieces)
  }

  if rule is :max_pitch(pitch) and proposal.roof is some(roof) {
    narrowest_decides_pitch(roof.rise, pitch, district, plot, proposal, roof, pieces)
  }
}
