// Checks a proposed building against a zoning plan.

must not panic

import ./coverage {
  are_disjoint, count_outside, count_uncovered, covered_squares, full_area_means_no_gap,
}
import ./geometry { Length, Rect, a_piece_is_smaller, max_length }
import ./meaning {
  breaks, calls_for_move, has_true_height, is_too_close, is_too_tall, is_true_move, eaves,
  ground_subjects, has_true_areas, has_true_numbers, has_true_part, is_allowed, is_on_zoned_plot,
  keeps_all, off_plot_squares, rule_subjects, subject_of, subjects, unzoned_squares,
}
import ./measure { Finding, broken_among, is_measured_in, measure_district }
import ./plan { Plan, rects_of }
import ./plot { Boundary, Height, Plot, Proposal }
import ./report { Report, Suggestion, Violation }
import ./rules { District }
import ./setback { least_move }

part proofs/plotfit

// Returns each violation of the proposal, and the tallest version that's allowed on its footprint
// with the same roof. If the box is too close to one boundary, it also says how far to move.
export fn check(plan: Plan, plot: Plot, proposal: Proposal) -> Report {
  spec districts = plan.zones + plan.overlays

  claim terminates

  // The verdict and the tallest height are exact, for every height that leaves 1 cm of wall.
  claim result.violations.is_empty() == is_allowed(plan, plot, proposal, proposal.height)
  claim every height: Height {
    if eaves(proposal, height) >= 1 {
      is_allowed(plan, plot, proposal, height)
        == (result.tallest is some(tallest) and height <= tallest)
    }
  }

  claim if result.tallest is some(tallest) { eaves(proposal, tallest) >= 1 }

  // Ground that's off the plot or unzoned is reported as that, to the square centimeter.
  claim has_true_areas(result.violations, plan, plot, proposal.footprint)

  // Every broken rule is reported.
  claim every district in districts {
    every rule in district.rules {
      if breaks(rule, district, plot, proposal, proposal.height) {
        any violation in result.violations {
          violation is :broken_rule(finding)
            and finding.district == district.name
            and finding.rule == rule
        }
      }
    }
  }

  // No other is, and each comes with the part to highlight, the limit and the actual value.
  claim every violation in result.violations {
    if violation is :broken_rule(finding) {
      any district in districts {
        finding.district == district.name
          and district.rules.has(finding.rule)
          and breaks(finding.rule, district, plot, proposal, proposal.height)
          and has_true_part(finding.pieces, district, plot, proposal.footprint)
          and has_true_numbers(finding, district, plot, proposal)
      }
    }
  }

  // They come in the order of the plan.
  claim result.violations.map(violation => subject_of(violation)) == subjects(plan, plot, proposal)

  // A suggestion is given just when the violations call for a move, and the moved box can be built.
  claim if result.suggestion is some(given) {
    is_true_move(given, result.violations, plan, plot, proposal)
  }

  claim has_true_height(result.suggestion, result.violations, plan, plot, proposal)

  misplaced = ground_violations(plan, plot, proposal.footprint)
  findings = all_findings(plan, plot, proposal)
  proof findings_decide(districts, findings, plot, proposal)
  tallest = if misplaced.is_empty() { tallest_allowed(findings, proposal) } else { none }
  violations = misplaced + rule_violations(findings)
  suggestion = suggest(plan, plot, proposal, violations)
  Report { violations, tallest, suggestion }
}

fn suggest(plan: Plan, plot: Plot, proposal: Proposal, violations: [Violation]) -> Suggestion? {
  proved require plot.bounds.contains(proposal.footprint)
    or any violation in violations { violation is :off_plot(_) }
  claim if result is some(given) { is_true_move(given, violations, plan, plot, proposal) }
  claim has_true_height(result, violations, plan, plot, proposal)

  boundary = try boundary_to_leave(violations)
  distance = least_move(plan, plot, boundary, proposal.footprint)
  moved = try plot.move_away(boundary, proposal, distance)
  if plot.has_building_on(moved.footprint) { return none }
  tallest = try tallest_passing(plan, plot, moved)

  // A story can't be moved. Looking for new ground is slow among many buildings, so it comes last,
  // and is skipped if the box shares ground with its new place, where nothing stands.
  own = proposal.footprint
  if not own.overlaps(moved.footprint) and not plot.has_new_ground([own]) { return none }

  Suggestion { boundary, distance, footprint: moved.footprint, roof: moved.roof, tallest }
}

// A move may break a rule that no height mends, and a box has to pass at any height that it's told.
// So the new place is held to all the rules, and not just to those on height.
fn tallest_passing(plan: Plan, plot: Plot, moved: Proposal) -> Height? {
  claim every height: Height {
    if eaves(moved, height) >= 1 {
      is_allowed(plan, plot, moved, height) == (result is some(tallest) and height <= tallest)
    }
  }

  claim if result is some(tallest) { eaves(moved, tallest) >= 1 }

  if not ground_violations(plan, plot, moved.footprint).is_empty() { return none }
  findings = all_findings(plan, plot, moved)
  proof findings_decide(plan.zones + plan.overlays, findings, plot, moved)
  tallest_allowed(findings, moved)
}

// Returns the boundary that a box is too close to, if it breaks setbacks from just that one, and is
// otherwise at most too tall.
fn boundary_to_leave(violations: [Violation]) -> Boundary? {
  claim every boundary: Boundary { (result == boundary) == calls_for_move(violations, boundary) }

  var found: Boundary? = none
  for at, violation in violations {
    invariant if found is some(boundary) {
      calls_for_move(violations[..at], boundary)
    } else {
      every i in 0..at { is_too_tall(violations[i]) }
    }

    :broken_rule(finding) = violation else return none
    match finding.rule {
      :max_height(_) | :slope(_) | :max_eaves(_) => {}
      :max_built_area(_) | :max_coverage(_) | :max_pitch(_) => return none
      :setback(boundary, _) => {
        if found is some(earlier) and earlier != boundary { return none }
        found = boundary
      }
    }
  }

  found
}

// Finds the ground under a footprint where nothing may stand, whatever the rules say.
fn ground_violations(plan: Plan, plot: Plot, footprint: Rect) -> List<Violation> {
  claim result.is_empty() == is_on_zoned_plot(plan, plot, footprint)
  claim every violation in result { violation is not :broken_rule(_) }
  claim has_true_areas(result, plan, plot, footprint)
  claim result.map(violation => subject_of(violation)) == ground_subjects(plan, plot, footprint)

  proof count_ground(plan, plot, footprint)

  // If a footprint sticks out of the plot, one of these two corners does.
  prove footprint.has(footprint.west, footprint.south)
    and footprint.has(footprint.east - 1, footprint.north - 1)

  site = footprint.intersection(plot.bounds) else return [:off_plot(footprint.area())]

  proof a_piece_is_smaller(footprint, site)
  var violations = List<Violation>()
  if site != footprint { violations.push(:off_plot(footprint.area() - site.area())) }

  proof full_area_means_no_gap(site, rects_of(plan.zones))
  unzoned = site.area() - plan.zoned_area(site)
  if unzoned > 0 { violations.push(:unzoned(unzoned)) }
  violations
}

fn all_findings(plan: Plan, plot: Plot, proposal: Proposal) -> List<Finding> {
  claim every finding in result {
    any district in plan.zones + plan.overlays { finding.is_right(district, plot, proposal) }
  }

  claim every district in plan.zones + plan.overlays {
    is_measured_in(district, result, plot, proposal)
  }

  claim broken_among(result) == rule_subjects(plan.zones + plan.overlays, plot, proposal)

  in_zones = findings_in(plan.zones, plot, proposal)
  in_overlays = findings_in(plan.overlays, plot, proposal)
  in_zones + in_overlays
}

fn findings_in(districts: [District], plot: Plot, proposal: Proposal) -> List<Finding> {
  proved require every district in districts { are_disjoint(district.rects) }
  claim every finding in result {
    any district in districts { finding.is_right(district, plot, proposal) }
  }

  claim every district in districts { is_measured_in(district, result, plot, proposal) }
  claim broken_among(result) == rule_subjects(districts, plot, proposal)

  var findings = List<Finding>()
  for district in districts { findings.append(measure_district(district, plot, proposal)) }

  findings
}

fn rule_violations(findings: [Finding]) -> List<Violation> {
  claim every finding in findings {
    if finding.is_broken() { result.has(:broken_rule(finding)) }
  }

  claim every violation in result {
    violation is :broken_rule(finding) and findings.has(finding) and finding.is_broken()
  }

  claim result.map(violation => subject_of(violation)) == broken_among(findings)

  findings.filter(finding => finding.is_broken()).map(finding => Violation.broken_rule(finding))
}

fn tallest_allowed(findings: [Finding], proposal: Proposal) -> Height? {
  claim every height: Height {
    if height > proposal.rise() {
      (result is some(tallest) and height <= tallest)
        == every finding in findings { finding.allows(height - proposal.height) }
    }
  }

  claim if result is some(tallest) { tallest > proposal.rise() }

  var lowest: i128 = max_length
  for finding in findings { lowest = min(lowest, finding.ceiling(proposal.height)) }

  // The roof stays as it is, and needs at least 1 cm of wall.
  if lowest > proposal.rise() { Int(lowest) } else { none }
}
