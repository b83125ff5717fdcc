// A second description of roofs, for the claims in proved.stet on what sticks out above a limit.
//
// meaning.stet builds a roof up from its eaves, over whole centimeters. Here it's planes that fall
// from the ridge, over any point. Keep the two apart, so that a slip in one fails a proof.

part of proved

// Any point on the map, however fine: it's at `x / per_cm` and `y / per_cm` centimeters.
pub spec data Spot { x: Int, y: Int, per_cm: Int } where per_cm >= 1

spec fn corner(x: Int, y: Int) -> Spot { Spot { x, y, per_cm: 1 } }

// The square's edges count.
spec fn Spot.is_on_square(self, x: Int, y: Int) -> Bool {
  x * @per_cm <= @x <= (x + 1) * @per_cm and y * @per_cm <= @y <= (y + 1) * @per_cm
}

// A height limit is a slope that doesn't rise.
spec fn level(limit: Length) -> Slope { Slope { from: :front, base: limit, rise: 0, run: 1 } }

spec fn ceiling_of(rule: Rule) -> Slope? {
  match rule {
    :max_height(limit) => level(limit)
    :slope(slope) => slope
    else => none
  }
}

// Whether a plane that falls from the ridge by the rise over `width` is above a ceiling, at a point
// that's `down` steps from the ridge and `distance` steps from the ceiling's boundary.
spec fn plane_is_above(
  ceiling: Slope,
  asked: Proposal,
  distance: Int,
  width: Int,
  down: Int,
  per_cm: Int,
) -> Bool {
  rise = asked.roof?.rise else 0
  ((asked.height - ceiling.base) * per_cm * width - rise * down) * ceiling.run
    > distance * ceiling.rise * width
}

// A roof is the lower of its faces' planes, so it's above a ceiling where each of them is.
spec fn sticks_out(ceiling: Slope, plot: Plot, asked: Proposal, spot: Spot) -> Bool {
  opaque

  (footprint, per_cm) = (asked.footprint, spot.per_cm)
  distance = fine_gap(plot, ceiling.from, spot.x, spot.y, per_cm)
  roof = asked.roof else return plane_is_above(ceiling, asked, distance, 1, 0, per_cm)
  (before, after, past) = match roof.ridge {
    :north_south(x) => (x - footprint.west, footprint.east - x, spot.x - x * per_cm)
    :east_west(y) => (y - footprint.south, footprint.north - y, spot.y - y * per_cm)
  }

  (before == 0 or plane_is_above(ceiling, asked, distance, before, -past, per_cm))
    and (after == 0 or plane_is_above(ceiling, asked, distance, after, past, per_cm))
}

spec fn has_corner_out(ceiling: Slope, plot: Plot, asked: Proposal, x: Int, y: Int) -> Bool {
  sticks_out(ceiling, plot, asked, corner(x, y))
    or sticks_out(ceiling, plot, asked, corner(x + 1, y))
    or sticks_out(ceiling, plot, asked, corner(x, y + 1))
    or sticks_out(ceiling, plot, asked, corner(x + 1, y + 1))
}

spec fn sticks_out_in(district: District, ceiling: Slope, plot: Plot, asked: Proposal) -> Bool {
  opaque

  any x in asked.footprint.west..asked.footprint.east {
    any y in asked.footprint.south..asked.footprint.north {
      is_in_part(district, plot, asked.footprint, x, y)
        and has_corner_out(ceiling, plot, asked, x, y)
    }
  }
}
