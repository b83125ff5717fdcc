// What a resident relies on. The sections are on whether a box passes, its tallest height, its
// violations, suggestions, and how the ground is cut. All of their claims are about what `check`
// returns. A last section says what meaning.stet comes to for a flat top.
//
// The claims that hold `check` to meaning.stet are on that function, in plotfit.stet. Those on
// what sticks out use the second description of roofs, in planes.stet.

import ./coverage { is_covered, same_cover_counts_alike, same_ground, same_ground_counts_alike }
import ./geometry { Length, Point, Rect }
import ./meaning {
  breaks, broken_rules, built_squares, calls_for_move, eaves, face_width, fine_gap, gap,
  has_bare_square, has_true_numbers, has_true_part, is_allowed, is_given_when_due_at_true_height,
  is_in_part, is_in_setback, is_least_move, is_moved_away, is_on_zoned_plot, is_peak, is_too_close,
  is_too_close_after, is_too_steep, is_too_tall, is_true_move, is_vacant, keeps_all, land_squares,
  point_gap, point_is_at_most, point_is_under, rises_above, rule_subjects, shift, square_is_at_most,
  square_is_under, square_keeps, subject_of, subjects, top_at, unzoned_squares, without_repeats,
}
import ./measure { Finding }
import ./plan { Plan, have_unique_names, rects_of }
import ./plot { Boundary, Height, Plot, Proposal }
import ./plotfit { check }
import ./report { Report, Suggestion, Violation }
import ./roof { Ridge }
import ./rules { District, Pitch, Rule, Slope }
import ./slope { flat_square_is_under }

part planes, proofs/proved, proofs/cutting, proofs/heights, proofs/moves, proofs/points

// --- Whether a box passes ---

// Whatever the plan says, nobody is told that they may build on a neighbor's land.
pub proof fn neighbors_are_safe(plan: Plan, plot: Plot, asked: Proposal, neighbor: Rect) {
  require not neighbor.overlaps(plot.bounds), asked.footprint.overlaps(neighbor)
  claim not check(plan, plot, asked).violations.is_empty()
  claim check(plan, plot, asked).tallest is none

  spec x = max(asked.footprint.west, neighbor.west)
  spec y = max(asked.footprint.south, neighbor.south)

  // This square of the footprint is the neighbor's, and so isn't on the plot.
  prove asked.footprint.has(x, y) and not plot.bounds.has(x, y)
}

// No point of a roof that passes is above a height limit or slope of a zone or overlay under it.
pub proof fn nothing_that_passes_sticks_out(
  plan: Plan,
  plot: Plot,
  asked: Proposal,
  district: District,
  rule: Rule,
  x: Int,
  y: Int,
  spot: Spot,
) {
  require check(plan, plot, asked).violations.is_empty()
  require (plan.zones + plan.overlays).has(district), district.rules.has(rule)
  require asked.footprint.has(x, y), is_covered(district.rects, x, y), spot.is_on_square(x, y)
  claim if ceiling_of(rule) is some(ceiling) { not sticks_out(ceiling, plot, asked, spot) }

  prove not breaks(rule, district, plot, asked, asked.height)

  if ceiling_of(rule) is some(ceiling) {
    prove square_keeps(rule, district, plot, asked, asked.height, x, y)
    spot_is_under(ceiling, plot, asked, x, y, spot)
  }
}

// Nobody is told of a height limit or slope unless some point of their roof is above it there.
pub proof fn told_only_if_it_sticks_out(
  plan: Plan,
  plot: Plot,
  asked: Proposal,
  finding: Finding,
  ceiling: Slope,
) {
  require check(plan, plot, asked).violations.has(:broken_rule(finding))
  require ceiling_of(finding.rule) == ceiling
  claim any district in plan.zones + plan.overlays {
    district.name == finding.district and sticks_out_in(district, ceiling, plot, asked)
  }

  prove every district in plan.zones + plan.overlays {
    if breaks(finding.rule, district, plot, asked, asked.height) {
      sticks_out_in(district, ceiling, plot, asked)
    }
  } by {
    broken_means_a_corner_sticks_out(finding.rule, ceiling, district, plot, asked)
  }
}

// Whether a footprint has a square in a district, and on the plot, that no building stands on.
spec fn covers_new_ground(district: District, plot: Plot, footprint: Rect) -> Bool {
  any x in footprint.west..footprint.east {
    any y in footprint.south..footprint.north {
      is_in_part(district, plot, footprint, x, y) and not is_covered(plot.buildings, x, y)
    }
  }
}

// Nobody is told of a cap where they only build upward, however far over it they already are.
pub proof fn building_upward_breaks_no_cap(
  plan: Plan,
  plot: Plot,
  asked: Proposal,
  district: District,
  finding: Finding,
) {
  require (plan.zones + plan.overlays).has(district),
    not covers_new_ground(district, plot, asked.footprint)
  require check(plan, plot, asked).violations.has(:broken_rule(finding)),
    finding.district == district.name
  claim finding.rule is not :max_built_area(_) | :max_coverage(_)
}

// Nobody may add any ground that leaves a zone or overlay over a cap, at any height.
pub proof fn new_ground_over_a_cap_is_refused(
  plan: Plan,
  plot: Plot,
  asked: Proposal,
  district: District,
  cap: Rule,
) {
  spec built = built_squares(district, plot, asked.footprint)

  require (plan.zones + plan.overlays).has(district), district.rules.has(cap)
  require covers_new_ground(district, plot, asked.footprint)
  require (cap is :max_built_area(limit) and built > limit)
    or (cap is :max_coverage(percent) and built * 100 > land_squares(district, plot) * percent)

  claim not check(plan, plot, asked).violations.is_empty()
  claim check(plan, plot, asked).tallest is none

  prove every height: Height { breaks(cap, district, plot, asked, height) }
}

// --- The tallest height ---

// Someone who's told a tallest height can come back with it, or with any lower one that leaves
// 1 cm of wall, and pass. They can't with a greater one, or with any at all if they were told none.
pub proof fn tallest_height_passes(plan: Plan, plot: Plot, asked: Proposal, height: Height) {
  require eaves(asked, height) >= 1
  claim check(plan, plot, Proposal { ..asked, height }).violations.is_empty()
    == (check(plan, plot, asked).tallest is some(tallest) and height <= tallest)

  own_height_is_ignored(
    plan.zones + plan.overlays,
    plot,
    asked,
    Proposal { ..asked, height },
    height,
  )
}

// --- Violations ---

// Nobody is told the same thing twice, not even with other numbers.
pub proof fn nothing_is_listed_twice(plan: Plan, plot: Plot, asked: Proposal) {
  claim check(plan, plot, asked).violations.all_distinct(violation => subject_of(violation))

  subjects_differ(plan, plot, asked)
}

// The map never highlights a neighbor's land, or ground that the box doesn't stand on.
pub proof fn highlights_are_my_own(plan: Plan, plot: Plot, asked: Proposal, finding: Finding) {
  require check(plan, plot, asked).violations.has(:broken_rule(finding))
  claim every piece in finding.pieces {
    plot.bounds.contains(piece) and asked.footprint.contains(piece)
  }

  prove every piece in finding.pieces {
    piece.has(piece.west, piece.south) and piece.has(piece.east - 1, piece.north - 1)
  }
}

// Nobody is refused with numbers that look like a pass. Nor is one negative, which the wording
// couldn't show.
pub proof fn numbers_show_the_fault(plan: Plan, plot: Plot, asked: Proposal, finding: Finding) {
  require check(plan, plot, asked).violations.has(:broken_rule(finding))
  claim if finding.rule is :setback(_, _) {
    0 <= finding.actual < finding.limit
  } else {
    0 <= finding.limit < finding.actual
  }

  prove every district in plan.zones + plan.overlays {
    if breaks(finding.rule, district, plot, asked, asked.height)
        and has_true_part(finding.pieces, district, plot, asked.footprint)
        and has_true_numbers(finding, district, plot, asked) {
      shows_fault(finding)
    }
  } by {
    true_numbers_show_fault(finding, district, plot, asked)
  }
}

// --- Suggestions ---

// Someone who's given a suggestion can come back with that box, at its height or at any lower one
// that leaves 1 cm of wall, and pass. They can't with a greater one.
pub proof fn suggested_height_passes(
  plan: Plan,
  plot: Plot,
  asked: Proposal,
  given: Suggestion,
  taken: Proposal,
) {
  require check(plan, plot, asked).suggestion == given
  require taken.footprint == given.footprint, taken.roof == given.roof
  claim check(plan, plot, taken).violations.is_empty() == (taken.height <= given.tallest)

  spec moved = Proposal { ..taken, height: asked.height }
  own_height_is_ignored(plan.zones + plan.overlays, plot, moved, taken, taken.height)
}

// The suggested box is mine, only moved: it's as wide and as deep, and with the same height, its
// top is as high over each point.
pub proof fn suggested_box_is_mine(
  plan: Plan,
  plot: Plot,
  asked: Proposal,
  given: Suggestion,
  taken: Proposal,
  x: Int,
  y: Int,
) {
  spec (own, moved) = (asked.footprint, given.footprint)

  require check(plan, plot, asked).suggestion == given
  require taken.footprint == given.footprint, taken.roof == given.roof

  claim moved.east - moved.west == own.east - own.west
  claim moved.north - moved.south == own.north - own.south
  claim top_at(taken, taken.height, moved.west + x, moved.south + y)
    == top_at(asked, taken.height, own.west + x, own.south + y)
}

// The suggested box can be asked about, and it's never on a neighbor's land.
pub proof fn suggestion_is_on_my_plot(plan: Plan, plot: Plot, asked: Proposal, given: Suggestion) {
  require check(plan, plot, asked).suggestion == given
  claim if given.roof is some(roof) {
    roof.ridge.is_over(given.footprint) and roof.rise < given.tallest
  }

  claim plot.bounds.contains(given.footprint)

  spec footprint = given.footprint
  spec moved = Proposal { footprint, height: asked.height, roof: given.roof }
  prove is_allowed(plan, plot, moved, given.tallest)

  // Each square of an allowed box is on the plot, and these two corners span the rest.
  prove footprint.has(footprint.west, footprint.south)
    and footprint.has(footprint.east - 1, footprint.north - 1)
}

// Nobody is sent onto a building that stands, even if their own footprint is on it.
pub proof fn suggestion_is_clear_of_buildings(
  plan: Plan,
  plot: Plot,
  asked: Proposal,
  given: Suggestion,
  x: Int,
  y: Int,
) {
  require check(plan, plot, asked).suggestion == given, given.footprint.has(x, y)
  claim not is_covered(plot.buildings, x, y)
}

// Nobody is told to move a box that covers no new ground, since a story can't be moved.
pub proof fn a_story_is_not_moved(plan: Plan, plot: Plot, asked: Proposal) {
  require every x in asked.footprint.west..asked.footprint.east {
    every y in asked.footprint.south..asked.footprint.north { is_covered(plot.buildings, x, y) }
  }

  claim check(plan, plot, asked).suggestion is none
}

// Nobody is told to move farther than they must. If they stop short, at any height, they're told
// of a setback from the same boundary.
pub proof fn no_shorter_move_would_do(
  plan: Plan,
  plot: Plot,
  asked: Proposal,
  given: Suggestion,
  nearer: Proposal,
  distance: Int,
) {
  require check(plan, plot, asked).suggestion == given, distance < given.distance
  require is_moved_away(nearer.footprint, nearer.roof, asked, plot, given.boundary, distance)
  claim any violation in check(plan, plot, nearer).violations {
    is_too_close(violation, given.boundary)
  }

  too_close_means_told(plan, plot, asked, nearer, given.boundary, distance)
}

// Nobody is told nothing when one move would do. Say that a box is only too close to one boundary,
// and perhaps too tall, and is no story. If it passes at the first place that keeps the setbacks
// from there, and no building is in the way, then that place is suggested.
pub proof fn a_move_that_mends_it_is_suggested(
  plan: Plan,
  plot: Plot,
  asked: Proposal,
  boundary: Boundary,
  distance: Int,
  taken: Proposal,
) {
  spec report = check(plan, plot, asked)

  require any violation in report.violations { is_too_close(violation, boundary) }
  require every violation in report.violations {
    is_too_close(violation, boundary) or is_too_tall(violation)
  }

  require has_bare_square(asked.footprint, plot), is_vacant(plot, taken.footprint)
  require is_moved_away(taken.footprint, taken.roof, asked, plot, boundary, distance)
  require check(plan, plot, taken).violations.is_empty()
  require every shorter in 0..distance {
    any district in plan.zones + plan.overlays {
      is_too_close_after(shorter, district, plot, boundary, asked.footprint)
    }
  }

  claim report.suggestion is some(given) and given.footprint == taken.footprint

  too_close_means_told(plan, plot, asked, taken, boundary, distance)
  prove is_least_move(distance, plan, plot, boundary, asked.footprint)

  spec moved = Proposal { ..taken, height: asked.height }
  own_height_is_ignored(plan.zones + plan.overlays, plot, moved, taken, taken.height)
  prove is_allowed(plan, plot, moved, taken.height)
  prove calls_for_move(report.violations, boundary)
  prove report.suggestion is not none
  if report.suggestion is some(given) {
    there_is_one_least_move(distance, given.distance, plan, plot, boundary, asked.footprint)
  }
}

// --- How the ground is cut into rectangles ---

// Two districts that differ at most in how their ground is cut into rectangles.
spec fn is_recut(a: District, b: District) -> Bool {
  a.name == b.name and a.rules == b.rules and same_ground(a.rects, b.rects)
}

spec fn are_recut(a: [District], b: [District]) -> Bool {
  a.size == b.size and every i in 0..a.size { is_recut(a[i], b[i]) }
}

spec fn differ_only_in_pieces(a: Violation, b: Violation) -> Bool {
  if a is :broken_rule(one) and b is :broken_rule(other) {
    one.district == other.district
      and one.rule == other.rule
      and one.limit == other.limit
      and one.actual == other.actual
  } else {
    a == b
  }
}

// How the map service cuts up its zones and overlays changes nothing but the pieces to highlight.
pub proof fn cutting_changes_no_answer(plan: Plan, recut: Plan, plot: Plot, asked: Proposal) {
  spec one = check(plan, plot, asked)
  spec other = check(recut, plot, asked)

  require are_recut(plan.zones, recut.zones), are_recut(plan.overlays, recut.overlays)

  claim one.tallest == other.tallest
  claim one.suggestion == other.suggestion
  claim one.violations.size == other.violations.size
  claim every i, violation in one.violations {
    differ_only_in_pieces(violation, other.violations[i])
  }

  spec districts = plan.zones + plan.overlays
  spec others = recut.zones + recut.overlays
  recut_zones_cover_alike(plan, recut, plot, plot, asked.footprint)
  prove every height: Height {
    is_allowed(plan, plot, asked, height) == is_allowed(recut, plot, asked, height)
  } by {
    recut_allows_alike(plan, recut, plot, plot, asked, height)
  }

  recut_subjects_agree(plan, recut, plot, plot, asked)
  prove every i, violation in one.violations {
    differ_only_in_pieces(violation, other.violations[i])
  } by {
    prove subject_of(violation) == subjects(plan, plot, asked)[i]
    prove subject_of(other.violations[i]) == subjects(plan, plot, asked)[i]
    if violation is :broken_rule(a) and other.violations[i] is :broken_rule(b) {
      recut_findings_agree(a, b, districts, others, plot, asked)
    }
  }

  recut_suggestions_agree(plan, recut, plot, plot, asked)
}

// Two plots that differ at most in how their buildings are cut into rectangles.
spec fn has_same_buildings(a: Plot, b: Plot) -> Bool {
  a.bounds == b.bounds and a.street == b.street and same_ground(a.buildings, b.buildings)
}

// How it cuts up the standing buildings changes no suggestion either.
pub proof fn cutting_buildings_changes_no_suggestion(
  plan: Plan,
  plot: Plot,
  recut: Plot,
  asked: Proposal,
) {
  spec one = check(plan, plot, asked)
  spec other = check(plan, recut, asked)

  require has_same_buildings(plot, recut)

  claim one.suggestion == other.suggestion

  recut_suggestions_agree(plan, plan, plot, recut, asked)
}

// --- What meaning.stet comes to for a flat top ---

// For a flat top, height limits and slopes go by the box's one height, and by each square's nearest
// side. It's told its own height, and the greatest that keeps the rule.
pub proof fn flat_top_goes_by_its_height(
  finding: Finding,
  district: District,
  plot: Plot,
  asked: Proposal,
  height: Int,
  x: Int,
  y: Int,
) {
  spec keeps = square_keeps(finding.rule, district, plot, asked, height, x, y)

  require asked.roof is none

  claim if finding.rule is :max_height(limit) { keeps == (height <= limit) }
  claim if finding.rule is :slope(slope) {
    keeps == ((height - slope.base) * slope.run <= gap(plot, slope.from, x, y) * slope.rise)
  }

  claim if finding.rule is :max_height(_) | :slope(_)
      and has_true_numbers(finding, district, plot, asked) {
    finding.actual == asked.height
      and not breaks(finding.rule, district, plot, asked, finding.limit)
      and breaks(finding.rule, district, plot, asked, finding.limit + 1)
  }

  if finding.rule is :slope(slope) { flat_square_is_under(slope, plot, asked, height, x, y) }
}
