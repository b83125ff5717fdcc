// What the rules mean, stated for one square centimeter at a time. None of this runs: the claims
// compare the code with it.

import ./coverage { covered_squares, is_covered, squares_under_both }
import ./geometry { Rect }
import ./measure { Finding }
import ./plan { Plan, rects_of }
import ./plot { Boundary, Height, Plot, Proposal }
import ./report { Suggestion, Violation }
import ./roof { Ridge, Roof }
import ./rules { District, Pitch, Rule, Slope }

// Here and below, a `height` stands in for the proposal's own. Its footprint, ridge and rise stay.
pub spec fn is_allowed(plan: Plan, plot: Plot, proposal: Proposal, height: Int) -> Bool {
  is_on_zoned_plot(plan, plot, proposal.footprint)
    and keeps_all(plan.zones + plan.overlays, plot, proposal, height)
}

pub spec fn is_on_zoned_plot(plan: Plan, plot: Plot, footprint: Rect) -> Bool {
  every x in footprint.west..footprint.east {
    every y in footprint.south..footprint.north {
      plot.bounds.has(x, y) and is_covered(rects_of(plan.zones), x, y)
    }
  }
}

pub spec fn off_plot_squares(plot: Plot, footprint: Rect) -> Int {
  footprint.count_squares((x, y) => not plot.bounds.has(x, y))
}

// Ground that's off the plot isn't called unzoned too, even if it's in no zone.
pub spec fn unzoned_squares(plan: Plan, plot: Plot, footprint: Rect) -> Int {
  zones = rects_of(plan.zones)
  footprint.count_squares((x, y) => plot.bounds.has(x, y) and not is_covered(zones, x, y))
}

// An area is reported just when there is one, and it's the number of such squares.
pub spec fn has_true_areas(
  violations: [Violation],
  plan: Plan,
  plot: Plot,
  footprint: Rect,
) -> Bool {
  off_plot = off_plot_squares(plot, footprint)
  unzoned = unzoned_squares(plan, plot, footprint)
  (off_plot > 0) == (any violation in violations { violation is :off_plot(_) })
    and (unzoned > 0) == (any violation in violations { violation is :unzoned(_) })
    and every violation in violations {
      match violation {
        :off_plot(area) => area == off_plot
        :unzoned(area) => area == unzoned
        :broken_rule(_) => true
      }
    }
}

pub spec fn keeps_all(districts: [District], plot: Plot, proposal: Proposal, height: Int) -> Bool {
  every district in districts {
    every rule in district.rules { not breaks(rule, district, plot, proposal, height) }
  }
}

// A box breaks a district's rule if some square that it stands on, in that district, does.
pub spec fn breaks(
  rule: Rule,
  district: District,
  plot: Plot,
  proposal: Proposal,
  height: Int,
) -> Bool {
  opaque

  footprint = proposal.footprint
  any x in footprint.west..footprint.east {
    any y in footprint.south..footprint.north {
      is_in_part(district, plot, footprint, x, y)
        and not square_keeps(rule, district, plot, proposal, height, x, y)
    }
  }
}

// The roof over one square is flat, since a ridge lies on a whole centimeter. So it's under a limit
// just when it is at the square's four corners.
pub spec fn square_keeps(
  rule: Rule,
  district: District,
  plot: Plot,
  proposal: Proposal,
  height: Int,
  x: Int,
  y: Int,
) -> Bool {
  built = built_squares(district, plot, proposal.footprint)
  is_old_ground = is_covered(plot.buildings, x, y)
  match rule {
    :max_height(limit) => square_is_at_most(limit, proposal, height, x, y)
    :slope(slope) => square_is_under(slope, plot, proposal, height, x, y)
    :setback(boundary, least) => gap(plot, boundary, x, y) >= least
    :max_built_area(limit) => is_old_ground or built <= limit
    :max_coverage(percent) => is_old_ground or built * 100 <= land_squares(district, plot) * percent
    :max_eaves(limit) => eaves(proposal, height) <= limit
    :max_pitch(pitch) => proposal.roof is not some(roof)
      or roof.rise * pitch.run <= face_width(proposal.footprint, roof.ridge, x, y) * pitch.rise
  }
}

// The width of the face that's over a square.
pub spec fn face_width(footprint: Rect, ridge: Ridge, x: Int, y: Int) -> Int {
  match ridge {
    :north_south(at) => if x < at { at - footprint.west } else { footprint.east - at }
    :east_west(at) => if y < at { at - footprint.south } else { footprint.north - at }
  }
}

pub spec fn eaves(proposal: Proposal, height: Int) -> Int {
  if proposal.roof is some(roof) { height - roof.rise } else { height }
}

// The exact height of the box's top over a point, as a numerator and a denominator.
pub spec fn top_at(proposal: Proposal, height: Int, x: Int, y: Int) -> (Int, Int) {
  roof = proposal.roof else return (height, 1)
  (at, low, ridge, high) = match roof.ridge {
    :north_south(ridge_x) => (x, proposal.footprint.west, ridge_x, proposal.footprint.east)
    :east_west(ridge_y) => (y, proposal.footprint.south, ridge_y, proposal.footprint.north)
  }

  if at == ridge { return (height, 1) }

  // From its low edge, a face goes up by the rise over its width.
  (from_edge, width) = if at < ridge { (at - low, ridge - low) } else { (high - at, high - ridge) }
  (eaves(proposal, height) * width + roof.rise * from_edge, width)
}

pub spec fn point_is_at_most(level: Int, proposal: Proposal, height: Int, x: Int, y: Int) -> Bool {
  opaque

  (top, denominator) = top_at(proposal, height, x, y)
  top <= level * denominator
}

pub spec fn square_is_at_most(level: Int, proposal: Proposal, height: Int, x: Int, y: Int) -> Bool {
  point_is_at_most(level, proposal, height, x, y)
    and point_is_at_most(level, proposal, height, x + 1, y)
    and point_is_at_most(level, proposal, height, x, y + 1)
    and point_is_at_most(level, proposal, height, x + 1, y + 1)
}

pub spec fn point_is_under(
  slope: Slope,
  plot: Plot,
  proposal: Proposal,
  height: Int,
  x: Int,
  y: Int,
) -> Bool {
  opaque

  (top, denominator) = top_at(proposal, height, x, y)
  (top - slope.base * denominator) * slope.run
    <= point_gap(plot, slope.from, x, y) * slope.rise * denominator
}

pub spec fn square_is_under(
  slope: Slope,
  plot: Plot,
  proposal: Proposal,
  height: Int,
  x: Int,
  y: Int,
) -> Bool {
  point_is_under(slope, plot, proposal, height, x, y)
    and point_is_under(slope, plot, proposal, height, x + 1, y)
    and point_is_under(slope, plot, proposal, height, x, y + 1)
    and point_is_under(slope, plot, proposal, height, x + 1, y + 1)
}

// Whether the box is higher than `level` anywhere over its part in a district.
pub spec fn rises_above(
  level: Int,
  district: District,
  plot: Plot,
  proposal: Proposal,
  height: Int,
) -> Bool {
  opaque

  footprint = proposal.footprint
  any x in footprint.west..footprint.east {
    any y in footprint.south..footprint.north {
      is_in_part(district, plot, footprint, x, y)
        and not square_is_at_most(level, proposal, height, x, y)
    }
  }
}

// The plot's ground in a district.
pub spec fn land_squares(district: District, plot: Plot) -> Int {
  covered_squares(plot.bounds, district.rects)
}

// How much of that would be built on, old and new together.
pub spec fn built_squares(district: District, plot: Plot, footprint: Rect) -> Int {
  squares_under_both(plot.bounds, district.rects, plot.buildings + [footprint])
}

// Whether a square is under the footprint, on the plot and in the district.
pub spec fn is_in_part(district: District, plot: Plot, footprint: Rect, x: Int, y: Int) -> Bool {
  footprint.has(x, y) and plot.bounds.has(x, y) and is_covered(district.rects, x, y)
}

// There's one piece for each rectangle that the footprint reaches on the plot, in the same order.
pub spec fn has_true_part(pieces: [Rect], district: District, plot: Plot, footprint: Rect) -> Bool {
  reached = district.rects.filter(rect => reaches(rect, plot, footprint))
  pieces.size == reached.size
    and every i, piece in pieces { is_piece_of(piece, reached[i], plot, footprint) }
}

pub spec fn reaches(rect: Rect, plot: Plot, footprint: Rect) -> Bool {
  any x in footprint.west..footprint.east {
    any y in footprint.south..footprint.north { plot.bounds.has(x, y) and rect.has(x, y) }
  }
}

// A piece is just the footprint's squares that are on the plot and in its rectangle.
pub spec fn is_piece_of(piece: Rect, rect: Rect, plot: Plot, footprint: Rect) -> Bool {
  every x: Int {
    every y: Int {
      piece.has(x, y) == (footprint.has(x, y) and plot.bounds.has(x, y) and rect.has(x, y))
    }
  }
}

// A finding's limit is the last whole number that keeps its rule, and its actual value is the
// proposal's own. For a slope, the two differ by just what the box has to come down.
pub spec fn has_true_numbers(
  finding: Finding,
  district: District,
  plot: Plot,
  proposal: Proposal,
) -> Bool {
  (limit, actual) = (finding.limit, finding.actual)
  lowered = proposal.height - (actual - limit)
  built = built_squares(district, plot, proposal.footprint)
  match finding.rule {
    :max_height(greatest) => limit == greatest and is_peak(actual, district, plot, proposal)
    :slope(_) => is_peak(actual, district, plot, proposal)
      and not breaks(finding.rule, district, plot, proposal, lowered)
      and breaks(finding.rule, district, plot, proposal, lowered + 1)
    :setback(boundary, least) =>
      limit == least and is_least_gap(actual, boundary, district, plot, proposal.footprint)
    :max_built_area(cap) => limit == cap and actual == built
    :max_coverage(percent) =>
      limit * 100 <= land_squares(district, plot) * percent < (limit + 1) * 100 and actual == built
    :max_eaves(greatest) => limit == greatest and actual == eaves(proposal, proposal.height)
    :max_pitch(pitch) => if proposal.roof is some(roof) {
      actual == roof.rise
        and not is_too_steep(limit, pitch, district, plot, proposal.footprint, roof.ridge)
        and is_too_steep(limit + 1, pitch, district, plot, proposal.footprint, roof.ridge)
    } else {
      limit == 0 and actual == 0
    }
  }
}

// Whether a roof with this ridge would break a pitch limit, if it had this rise.
pub spec fn is_too_steep(
  rise: Int,
  pitch: Pitch,
  district: District,
  plot: Plot,
  footprint: Rect,
  ridge: Ridge,
) -> Bool {
  opaque

  any x in footprint.west..footprint.east {
    any y in footprint.south..footprint.north {
      is_in_part(district, plot, footprint, x, y)
        and rise * pitch.run > face_width(footprint, ridge, x, y) * pitch.rise
    }
  }
}

// The box's highest point over its part in a district, rounded up.
pub spec fn is_peak(peak: Int, district: District, plot: Plot, proposal: Proposal) -> Bool {
  not rises_above(peak, district, plot, proposal, proposal.height)
    and rises_above(peak - 1, district, plot, proposal, proposal.height)
}

pub spec fn is_least_gap(
  least: Int,
  boundary: Boundary,
  district: District,
  plot: Plot,
  footprint: Rect,
) -> Bool {
  (every x in footprint.west..footprint.east {
    every y in footprint.south..footprint.north {
      if is_in_part(district, plot, footprint, x, y) { gap(plot, boundary, x, y) >= least }
    }
  })
    and any x in footprint.west..footprint.east {
      any y in footprint.south..footprint.north {
        is_in_part(district, plot, footprint, x, y) and gap(plot, boundary, x, y) == least
      }
    }
}

// The centimeters between a square and a boundary of the plot.
pub spec fn gap(plot: Plot, boundary: Boundary, x: Int, y: Int) -> Int {
  min(point_gap(plot, boundary, x, y), point_gap(plot, boundary, x + 1, y + 1))
}

// The same for a point, such as a square's corner.
pub spec fn point_gap(plot: Plot, boundary: Boundary, x: Int, y: Int) -> Int {
  fine_gap(plot, boundary, x, y, 1)
}

// Here the point and the result are in steps, of which `per_cm` make a centimeter.
pub spec fn fine_gap(plot: Plot, boundary: Boundary, x: Int, y: Int, per_cm: Int) -> Int {
  (west, east) = (x - plot.bounds.west * per_cm, plot.bounds.east * per_cm - x)
  (south, north) = (y - plot.bounds.south * per_cm, plot.bounds.north * per_cm - y)
  (front, left, rear, right) = match plot.street {
    :south => (south, west, north, east)
    :west => (west, north, east, south)
    :north => (north, east, south, west)
    :east => (east, south, west, north)
  }

  match boundary {
    :front => front
    :left => left
    :rear => rear
    :right => right
  }
}

// What a violation is about, without its numbers.
pub spec type Subject = off_plot | unzoned | broken_rule(Text, Rule)

pub spec fn subject_of(violation: Violation) -> Subject {
  match violation {
    :off_plot(_) => :off_plot
    :unzoned(_) => :unzoned
    :broken_rule(finding) => :broken_rule(finding.district, finding.rule)
  }
}

// All that's wrong with a proposal, in the order that a resident is told.
pub spec fn subjects(plan: Plan, plot: Plot, proposal: Proposal) -> [Subject] {
  ground_subjects(plan, plot, proposal.footprint)
    + rule_subjects(plan.zones + plan.overlays, plot, proposal)
}

pub spec fn ground_subjects(plan: Plan, plot: Plot, footprint: Rect) -> [Subject] {
  (if off_plot_squares(plot, footprint) > 0 { [Subject.off_plot] } else { [] })
    + if unzoned_squares(plan, plot, footprint) > 0 { [Subject.unzoned] } else { [] }
}

pub spec fn rule_subjects(districts: [District], plot: Plot, proposal: Proposal) -> [Subject] {
  districts.flat_map(district => broken_rules(district, plot, proposal))
}

pub spec fn broken_rules(district: District, plot: Plot, proposal: Proposal) -> [Subject] {
  without_repeats(district.rules)
    .filter(rule => breaks(rule, district, plot, proposal, proposal.height))
    .map(rule => Subject.broken_rule(district.name, rule))
}

// Each rule in the place of its first mention.
pub spec fn without_repeats(rules: [Rule]) -> [Rule] {
  claim every rule: Rule { result.has(rule) == rules.has(rule) }
  claim result.all_distinct(rule => rule)

  last = rules.last() else return []
  earlier = rules[..rules.size - 1]
  if earlier.has(last) { without_repeats(earlier) } else { without_repeats(earlier) + [last] }
}

pub spec fn is_too_tall(violation: Violation) -> Bool {
  violation is :broken_rule(finding) and finding.rule is :max_height(_) | :slope(_) | :max_eaves(_)
}

pub spec fn is_too_close(violation: Violation, boundary: Boundary) -> Bool {
  violation is :broken_rule(finding) and finding.rule is :setback(from, _) and from == boundary
}

// Some violations say that the box is too close to this boundary, and any others that it's too
// tall.
pub spec fn calls_for_move(violations: [Violation], boundary: Boundary) -> Bool {
  (any violation in violations { is_too_close(violation, boundary) })
    and every violation in violations {
      is_too_close(violation, boundary) or is_too_tall(violation)
    }
}

// Whether a square is on the plot, and nearer to a boundary than a district that it's in allows.
pub spec fn is_in_setback(
  district: District,
  plot: Plot,
  boundary: Boundary,
  x: Int,
  y: Int,
) -> Bool {
  plot.bounds.has(x, y) and is_covered(district.rects, x, y) and any rule in district.rules {
    rule is :setback(from, least) and from == boundary and gap(plot, boundary, x, y) < least
  }
}

// How far east and north something goes, if it moves straight away from a boundary.
pub spec fn shift(plot: Plot, boundary: Boundary, distance: Int) -> (Int, Int) {
  here = point_gap(plot, boundary, 0, 0)
  if point_gap(plot, boundary, 1, 0) > here { return (distance, 0) }
  if point_gap(plot, boundary, -1, 0) > here { return (-distance, 0) }
  if point_gap(plot, boundary, 0, 1) > here { (0, distance) } else { (0, -distance) }
}

// Whether a footprint would break one of a district's setbacks from a boundary, after moving this
// far away from it.
pub spec fn is_too_close_after(
  distance: Int,
  district: District,
  plot: Plot,
  boundary: Boundary,
  footprint: Rect,
) -> Bool {
  opaque

  (east, north) = shift(plot, boundary, distance)
  any x in footprint.west + east..footprint.east + east {
    any y in footprint.south + north..footprint.north + north {
      is_in_setback(district, plot, boundary, x, y)
    }
  }
}

// After this move a footprint breaks no setback from the boundary, and after a shorter one it does.
pub spec fn is_least_move(
  distance: Int,
  plan: Plan,
  plot: Plot,
  boundary: Boundary,
  footprint: Rect,
) -> Bool {
  opaque

  distance >= 0 and every tried in 0..=distance {
    (tried < distance) == any district in plan.zones + plan.overlays {
      is_too_close_after(tried, district, plot, boundary, footprint)
    }
  }
}

// Whether a footprint and a roof are those of a box that's moved straight away from a boundary.
pub spec fn is_moved_away(
  footprint: Rect,
  roof: Roof?,
  box: Proposal,
  plot: Plot,
  boundary: Boundary,
  distance: Int,
) -> Bool {
  opaque

  from = box.footprint
  (x, y) = (footprint.west - from.west, footprint.south - from.south)
  point_gap(plot, boundary, footprint.west, footprint.south)
      == point_gap(plot, boundary, from.west, from.south) + distance
    and max(x, -x) + max(y, -y) == distance
    and footprint.east == from.east + x
    and footprint.north == from.north + y
    and match (box.roof, roof) {
      (none, none) => true
      (some(own), some(moved)) => moved.rise == own.rise and match own.ridge {
        :north_south(at) => moved.ridge is :north_south(to) and to == at + x
        :east_west(at) => moved.ridge is :east_west(to) and to == at + y
      }
      else => false
    }
}

// Whether `ground` has a square that no building stands on. A new story's footprint has none.
pub spec fn has_bare_square(ground: Rect, plot: Plot) -> Bool {
  any x in ground.west..ground.east {
    any y in ground.south..ground.north { not is_covered(plot.buildings, x, y) }
  }
}

// Whether no building stands on any square of a footprint.
pub spec fn is_vacant(plot: Plot, footprint: Rect) -> Bool {
  every x in footprint.west..footprint.east {
    every y in footprint.south..footprint.north { not is_covered(plot.buildings, x, y) }
  }
}

// A suggestion is the move that the violations call for, of a box that's no story, to a vacant
// place. Its height leaves 1 cm of wall.
pub spec fn is_true_move(
  suggestion: Suggestion,
  violations: [Violation],
  plan: Plan,
  plot: Plot,
  asked: Proposal,
) -> Bool {
  Suggestion { boundary, distance, footprint, roof, tallest } = suggestion
  calls_for_move(violations, boundary)
    and is_least_move(distance, plan, plot, boundary, asked.footprint)
    and is_moved_away(footprint, roof, asked, plot, boundary, distance)
    and has_bare_square(asked.footprint, plot)
    and is_vacant(plot, footprint)
    and eaves(asked, tallest) >= 1
}

// A suggestion is due if the violations call for a move to a vacant place, the box is no story, and
// it's allowed there at some height. There then has to be one, and the box is allowed there just up
// to its height.
pub spec fn is_given_when_due_at_true_height(
  suggestion: Suggestion?,
  violations: [Violation],
  plan: Plan,
  plot: Plot,
  asked: Proposal,
) -> Bool {
  opaque

  every boundary: Boundary {
    every distance: Int {
      every moved: Proposal {
        if calls_for_move(violations, boundary)
            and is_least_move(distance, plan, plot, boundary, asked.footprint)
            and is_moved_away(moved.footprint, moved.roof, asked, plot, boundary, distance)
            and moved.height == asked.height
            and has_bare_square(asked.footprint, plot)
            and is_vacant(plot, moved.footprint) {
          every height: Height {
            if eaves(moved, height) >= 1 {
              is_allowed(plan, plot, moved, height)
                == (suggestion is some(given) and height <= given.tallest)
            }
          }
        }
      }
    }
  }
}
