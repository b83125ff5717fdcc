// What the rules mean, stated for one square centimeter at a time. None of this runs: the claims
// compare the code with it, so keep it apart from that code, even where the two look alike.
//
// This file says when a box is allowed. meaning/reports.stet says what a report's violations have
// to be, and meaning/suggestions.stet does the same for its suggestion.

import ./coverage { covered_squares, is_covered, squares_under_both }
import ./geometry { Rect }
import ./measure { Finding }
import ./plan { Plan, rects_of }
import ./plot { Boundary, Height, Plot, Proposal }
import ./report { Suggestion, Violation }
import ./roof { Ridge, Roof }
import ./rules { District, Pitch, Rule, Slope }

part meaning/reports, meaning/suggestions

// --- Whether a box is allowed ---

// Throughout, a `height` stands in for the proposal's own. Its footprint, ridge and rise stay.
pub spec fn is_allowed(plan: Plan, plot: Plot, proposal: Proposal, height: Int) -> Bool {
  is_on_zoned_plot(plan, plot, proposal.footprint)
    and keeps_all(plan.zones + plan.overlays, plot, proposal, height)
}

pub spec fn is_on_zoned_plot(plan: Plan, plot: Plot, footprint: Rect) -> Bool {
  every x in footprint.west..footprint.east {
    every y in footprint.south..footprint.north {
      plot.bounds.has(x, y) and is_covered(rects_of(plan.zones), x, y)
    }
  }
}

pub spec fn keeps_all(districts: [District], plot: Plot, proposal: Proposal, height: Int) -> Bool {
  every district in districts {
    every rule in district.rules { not breaks(rule, district, plot, proposal, height) }
  }
}

// A box breaks a district's rule if some square that it stands on, in that district, does.
pub spec fn breaks(
  rule: Rule,
  district: District,
  plot: Plot,
  proposal: Proposal,
  height: Int,
) -> Bool {
  opaque

  footprint = proposal.footprint
  any x in footprint.west..footprint.east {
    any y in footprint.south..footprint.north {
      is_in_part(district, plot, footprint, x, y)
        and not square_keeps(rule, district, plot, proposal, height, x, y)
    }
  }
}

// Whether a square is under the footprint, on the plot and in the district.
pub spec fn is_in_part(district: District, plot: Plot, footprint: Rect, x: Int, y: Int) -> Bool {
  footprint.has(x, y) and plot.bounds.has(x, y) and is_covered(district.rects, x, y)
}

// The roof over one square is flat, since a ridge lies on a whole centimeter. So it's under a limit
// just when it is at the square's four corners.
pub spec fn square_keeps(
  rule: Rule,
  district: District,
  plot: Plot,
  proposal: Proposal,
  height: Int,
  x: Int,
  y: Int,
) -> Bool {
  built = built_squares(district, plot, proposal.footprint)
  is_old_ground = is_covered(plot.buildings, x, y)
  match rule {
    :max_height(limit) => square_is_at_most(limit, proposal, height, x, y)
    :slope(slope) => square_is_under(slope, plot, proposal, height, x, y)
    :setback(boundary, least) => gap(plot, boundary, x, y) >= least
    :max_built_area(limit) => is_old_ground or built <= limit
    :max_coverage(percent) => is_old_ground or built * 100 <= land_squares(district, plot) * percent
    :max_eaves(limit) => eaves(proposal, height) <= limit
    :max_pitch(pitch) => proposal.roof is not some(roof)
      or roof.rise * pitch.run <= face_width(proposal.footprint, roof.ridge, x, y) * pitch.rise
  }
}

// --- Ground that a cap counts ---

// The plot's ground in a district.
pub spec fn land_squares(district: District, plot: Plot) -> Int {
  covered_squares(plot.bounds, district.rects)
}

// How much of that would be built on, old and new together.
pub spec fn built_squares(district: District, plot: Plot, footprint: Rect) -> Int {
  squares_under_both(plot.bounds, district.rects, plot.buildings + [footprint])
}

// --- Distances from a plot's boundaries ---

// The centimeters between a square and a boundary of the plot.
pub spec fn gap(plot: Plot, boundary: Boundary, x: Int, y: Int) -> Int {
  min(point_gap(plot, boundary, x, y), point_gap(plot, boundary, x + 1, y + 1))
}

// The same for a point, such as a square's corner.
pub spec fn point_gap(plot: Plot, boundary: Boundary, x: Int, y: Int) -> Int {
  fine_gap(plot, boundary, x, y, 1)
}

// Here the point and the result are in steps, of which `per_cm` make a centimeter.
pub spec fn fine_gap(plot: Plot, boundary: Boundary, x: Int, y: Int, per_cm: Int) -> Int {
  (west, east) = (x - plot.bounds.west * per_cm, plot.bounds.east * per_cm - x)
  (south, north) = (y - plot.bounds.south * per_cm, plot.bounds.north * per_cm - y)
  (front, left, rear, right) = match plot.street {
    :south => (south, west, north, east)
    :west => (west, north, east, south)
    :north => (north, east, south, west)
    :east => (east, south, west, north)
  }

  match boundary {
    :front => front
    :left => left
    :rear => rear
    :right => right
  }
}

// --- The shape of a roof ---

pub spec fn eaves(proposal: Proposal, height: Int) -> Int {
  if proposal.roof is some(roof) { height - roof.rise } else { height }
}

// The width of the face that's over a square.
pub spec fn face_width(footprint: Rect, ridge: Ridge, x: Int, y: Int) -> Int {
  match ridge {
    :north_south(at) => if x < at { at - footprint.west } else { footprint.east - at }
    :east_west(at) => if y < at { at - footprint.south } else { footprint.north - at }
  }
}

// The exact height of the box's top over a point, as a numerator and a denominator.
pub spec fn top_at(proposal: Proposal, height: Int, x: Int, y: Int) -> (Int, Int) {
  roof = proposal.roof else return (height, 1)
  (at, low, ridge, high) = match roof.ridge {
    :north_south(ridge_x) => (x, proposal.footprint.west, ridge_x, proposal.footprint.east)
    :east_west(ridge_y) => (y, proposal.footprint.south, ridge_y, proposal.footprint.north)
  }

  if at == ridge { return (height, 1) }

  // From its low edge, a face goes up by the rise over its width.
  (from_edge, width) = if at < ridge { (at - low, ridge - low) } else { (high - at, high - ridge) }
  (eaves(proposal, height) * width + roof.rise * from_edge, width)
}

// --- A roof under a height limit or a slope ---

pub spec fn point_is_at_most(level: Int, proposal: Proposal, height: Int, x: Int, y: Int) -> Bool {
  opaque

  (top, denominator) = top_at(proposal, height, x, y)
  top <= level * denominator
}

pub spec fn square_is_at_most(level: Int, proposal: Proposal, height: Int, x: Int, y: Int) -> Bool {
  point_is_at_most(level, proposal, height, x, y)
    and point_is_at_most(level, proposal, height, x + 1, y)
    and point_is_at_most(level, proposal, height, x, y + 1)
    and point_is_at_most(level, proposal, height, x + 1, y + 1)
}

pub spec fn point_is_under(
  slope: Slope,
  plot: Plot,
  proposal: Proposal,
  height: Int,
  x: Int,
  y: Int,
) -> Bool {
  opaque

  (top, denominator) = top_at(proposal, height, x, y)
  (top - slope.base * denominator) * slope.run
    <= point_gap(plot, slope.from, x, y) * slope.rise * denominator
}

pub spec fn square_is_under(
  slope: Slope,
  plot: Plot,
  proposal: Proposal,
  height: Int,
  x: Int,
  y: Int,
) -> Bool {
  point_is_under(slope, plot, proposal, height, x, y)
    and point_is_under(slope, plot, proposal, height, x + 1, y)
    and point_is_under(slope, plot, proposal, height, x, y + 1)
    and point_is_under(slope, plot, proposal, height, x + 1, y + 1)
}
