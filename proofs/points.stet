// Why the corners of the squares decide for every point between them.

part of proved

// The width of the face over a square, and how far down it a spot is from the ridge.
spec fn face_over(asked: Proposal, x: Int, y: Int, spot: Spot) -> (Int, Int) {
  roof = asked.roof else return (1, 0)
  down = match roof.ridge {
    :north_south(at) => if x < at { at * spot.per_cm - spot.x } else { spot.x - at * spot.per_cm }
    :east_west(at) => if y < at { at * spot.per_cm - spot.y } else { spot.y - at * spot.per_cm }
  }

  (face_width(asked.footprint, roof.ridge, x, y), down)
}

// How far a face is below a ceiling at a spot, multiplied by all the denominators.
spec fn room_at(ceiling: Slope, plot: Plot, asked: Proposal, x: Int, y: Int, spot: Spot) -> Int {
  opaque

  (width, down) = face_over(asked, x, y, spot)
  distance = fine_gap(plot, ceiling.from, spot.x, spot.y, spot.per_cm)
  distance * (ceiling.rise * width)
    + down * (asked.rise() * ceiling.run)
    - spot.per_cm * ((asked.height - ceiling.base) * width * ceiling.run)
}

proof fn corner_has_room(
  ceiling: Slope,
  plot: Plot,
  asked: Proposal,
  x: Int,
  y: Int,
  at_x: Int,
  at_y: Int,
) {
  require asked.footprint.has(x, y), x <= at_x <= x + 1, y <= at_y <= y + 1
  claim point_is_under(ceiling, plot, asked, asked.height, at_x, at_y)
    == (room_at(ceiling, plot, asked, x, y, corner(at_x, at_y)) >= 0)

  spec (width, down) = face_over(asked, x, y, corner(at_x, at_y))
  spec top = top_at(asked, asked.height, at_x, at_y)
  prove if down == 0 {
    top == (asked.height, 1)
  } else {
    top == (asked.height * width - asked.rise() * down, width)
  }
}

// The room changes evenly across a square.
proof fn room_is_even(ceiling: Slope, plot: Plot, asked: Proposal, x: Int, y: Int, spot: Spot) {
  spec here = room_at(ceiling, plot, asked, x, y, corner(x, y))
  spec eastward = room_at(ceiling, plot, asked, x, y, corner(x + 1, y)) - here
  spec northward = room_at(ceiling, plot, asked, x, y, corner(x, y + 1)) - here
  claim room_at(ceiling, plot, asked, x, y, corner(x + 1, y + 1)) == here + eastward + northward
  claim room_at(ceiling, plot, asked, x, y, spot)
    == here * spot.per_cm
      + eastward * (spot.x - x * spot.per_cm)
      + northward * (spot.y - y * spot.per_cm)

  spec (east, north) = (spot.x - x * spot.per_cm, spot.y - y * spot.per_cm)
  spec (width, down) = face_over(asked, x, y, corner(x, y))
  spec downs =
    (down, face_over(asked, x, y, corner(x + 1, y)).1, face_over(asked, x, y, corner(x, y + 1)).1)
  spec gaps = (
    point_gap(plot, ceiling.from, x, y),
    point_gap(plot, ceiling.from, x + 1, y),
    point_gap(plot, ceiling.from, x, y + 1),
  )
  prove face_over(asked, x, y, spot).1 == blend(downs, east, north, spot.per_cm)
  prove fine_gap(plot, ceiling.from, spot.x, spot.y, spot.per_cm)
    == blend(gaps, east, north, spot.per_cm)
  spec (a, b) = (ceiling.rise * width, asked.rise() * ceiling.run)
  spec c = (asked.height - ceiling.base) * width * ceiling.run
  prove room_at(ceiling, plot, asked, x, y, spot)
    == blend(gaps, east, north, spot.per_cm) * a
      + blend(downs, east, north, spot.per_cm) * b
      - spot.per_cm * c
  prove here == gaps.0 * a + downs.0 * b - c
  prove here + eastward == gaps.1 * a + downs.1 * b - c
  prove here + northward == gaps.2 * a + downs.2 * b - c
}

// What changes evenly across a square, from its values at the south-west, south-east and north-west
// corners.
spec fn blend(at: (Int, Int, Int), east: Int, north: Int, side: Int) -> Int {
  at.0 * side + (at.1 - at.0) * east + (at.2 - at.0) * north
}

proof fn room_means_under(ceiling: Slope, plot: Plot, asked: Proposal, x: Int, y: Int, spot: Spot) {
  require asked.footprint.has(x, y), room_at(ceiling, plot, asked, x, y, spot) >= 0
  claim not sticks_out(ceiling, plot, asked, spot)
}

// There's room at the four corners, and it changes evenly, so there's room everywhere between them.
proof fn spot_is_under(ceiling: Slope, plot: Plot, asked: Proposal, x: Int, y: Int, spot: Spot) {
  require asked.footprint.has(x, y), spot.is_on_square(x, y)
  require square_is_under(ceiling, plot, asked, asked.height, x, y)
  claim not sticks_out(ceiling, plot, asked, spot)

  corner_has_room(ceiling, plot, asked, x, y, x, y)
  corner_has_room(ceiling, plot, asked, x, y, x + 1, y)
  corner_has_room(ceiling, plot, asked, x, y, x, y + 1)
  corner_has_room(ceiling, plot, asked, x, y, x + 1, y + 1)
  room_is_even(ceiling, plot, asked, x, y, spot)
  room_means_under(ceiling, plot, asked, x, y, spot)
}

// Past the ridge, a face's plane goes on up. So it's above whatever the roof is above.
proof fn both_planes_are_above(
  ceiling: Slope,
  asked: Proposal,
  distance: Int,
  width: Int,
  other: Int,
  down: Int,
) {
  require width >= 1, other >= 1, down >= 0
  require plane_is_above(ceiling, asked, distance, width, down, 1)
  claim plane_is_above(ceiling, asked, distance, other, -down, 1)

  spec excess = (asked.height - ceiling.base) * ceiling.run - distance * ceiling.rise

  // The face is no higher than the ridge, so the ridge's height is above the ceiling there too.
  prove excess * width > 0
}

proof fn corner_sticks_out(
  ceiling: Slope,
  plot: Plot,
  asked: Proposal,
  x: Int,
  y: Int,
  at_x: Int,
  at_y: Int,
) {
  require asked.footprint.has(x, y), x <= at_x <= x + 1, y <= at_y <= y + 1
  claim point_is_under(ceiling, plot, asked, asked.height, at_x, at_y)
    or sticks_out(ceiling, plot, asked, corner(at_x, at_y))

  corner_has_room(ceiling, plot, asked, x, y, at_x, at_y)
  spec (width, down) = face_over(asked, x, y, corner(at_x, at_y))
  spec distance = point_gap(plot, ceiling.from, at_x, at_y)
  if not point_is_under(ceiling, plot, asked, asked.height, at_x, at_y) {
    if asked.roof is some(roof) {
      spec footprint = asked.footprint
      spec span = if roof.ridge is :north_south(_) {
        footprint.east - footprint.west
      } else {
        footprint.north - footprint.south
      }

      if width < span {
        both_planes_are_above(ceiling, asked, distance, width, span - width, down)
      }
    }
  }
}

proof fn ceiling_decides_square(
  rule: Rule,
  ceiling: Slope,
  district: District,
  plot: Plot,
  asked: Proposal,
  x: Int,
  y: Int,
) {
  require ceiling_of(rule) == ceiling
  claim square_keeps(rule, district, plot, asked, asked.height, x, y)
    == square_is_under(ceiling, plot, asked, asked.height, x, y)
}

proof fn broken_means_a_corner_sticks_out(
  rule: Rule,
  ceiling: Slope,
  district: District,
  plot: Plot,
  asked: Proposal,
) {
  require ceiling_of(rule) == ceiling
  claim if breaks(rule, district, plot, asked, asked.height) {
    sticks_out_in(district, ceiling, plot, asked)
  }

  spec footprint = asked.footprint
  prove every x in footprint.west..footprint.east {
    every y in footprint.south..footprint.north {
      square_keeps(rule, district, plot, asked, asked.height, x, y)
        or has_corner_out(ceiling, plot, asked, x, y)
    }
  } by {
    ceiling_decides_square(rule, ceiling, district, plot, asked, x, y)
    corner_sticks_out(ceiling, plot, asked, x, y, x, y)
    corner_sticks_out(ceiling, plot, asked, x, y, x + 1, y)
    corner_sticks_out(ceiling, plot, asked, x, y, x, y + 1)
    corner_sticks_out(ceiling, plot, asked, x, y, x + 1, y + 1)
  }
}
