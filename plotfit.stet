// Checks a proposed building against a zoning plan.

must not panic

import ./meaning {
  breaks, calls_for_move, eaves, has_true_areas, has_true_height, has_true_numbers, has_true_part,
  is_allowed, is_too_tall, is_true_move, subject_of, subjects,
}
import ./measure { Finding, broken_among }
import ./plan { Plan }
import ./plot { Boundary, Height, Plot, Proposal }
import ./report { Report, Suggestion, Violation }
import ./setback { least_move }
import ./verdict { apply_rules, findings_decide, ground_violations }

// Returns each violation of the proposal, and the tallest version that's allowed on its footprint
// with the same roof. If the box is too close to one boundary, it also says how far to move.
export fn check(plan: Plan, plot: Plot, proposal: Proposal) -> Report {
  spec districts = plan.zones + plan.overlays

  claim terminates

  // The verdict and the tallest height are exact, for every height that leaves 1 cm of wall.
  claim result.violations.is_empty() == is_allowed(plan, plot, proposal, proposal.height)
  claim every height: Height {
    if eaves(proposal, height) >= 1 {
      is_allowed(plan, plot, proposal, height)
        == (result.tallest is some(tallest) and height <= tallest)
    }
  }

  claim if result.tallest is some(tallest) { eaves(proposal, tallest) >= 1 }

  // Ground that's off the plot or unzoned is reported as that, to the square centimeter.
  claim has_true_areas(result.violations, plan, plot, proposal.footprint)

  // Every broken rule is reported.
  claim every district in districts {
    every rule in district.rules {
      if breaks(rule, district, plot, proposal, proposal.height) {
        any violation in result.violations {
          violation is :broken_rule(finding)
            and finding.district == district.name
            and finding.rule == rule
        }
      }
    }
  }

  // No other is, and each comes with the part to highlight, the limit and the actual value.
  claim every violation in result.violations {
    if violation is :broken_rule(finding) {
      any district in districts {
        finding.district == district.name
          and district.rules.has(finding.rule)
          and breaks(finding.rule, district, plot, proposal, proposal.height)
          and has_true_part(finding.pieces, district, plot, proposal.footprint)
          and has_true_numbers(finding, district, plot, proposal)
      }
    }
  }

  // They come in the order of the plan.
  claim result.violations.map(violation => subject_of(violation)) == subjects(plan, plot, proposal)

  // A suggestion is given just when the violations call for a move, and the moved box can be built.
  claim if result.suggestion is some(given) {
    is_true_move(given, result.violations, plan, plot, proposal)
  }

  claim has_true_height(result.suggestion, result.violations, plan, plot, proposal)

  misplaced = ground_violations(plan, plot, proposal.footprint)
  verdict = apply_rules(plan, plot, proposal)
  proof findings_decide(districts, verdict.findings, plot, proposal)
  tallest = if misplaced.is_empty() { verdict.tallest } else { none }
  violations = misplaced + rule_violations(verdict.findings)
  suggestion = suggest(plan, plot, proposal, violations)
  Report { violations, tallest, suggestion }
}

fn suggest(plan: Plan, plot: Plot, proposal: Proposal, violations: [Violation]) -> Suggestion? {
  proved require plot.bounds.contains(proposal.footprint)
    or any violation in violations { violation is :off_plot(_) }
  claim if result is some(given) { is_true_move(given, violations, plan, plot, proposal) }
  claim has_true_height(result, violations, plan, plot, proposal)

  boundary = try boundary_to_leave(violations)
  distance = least_move(plan, plot, boundary, proposal.footprint)
  moved = try plot.move_away(boundary, proposal, distance)
  if plot.has_building_on(moved.footprint) { return none }

  // A move may break a rule that no height mends, and a box has to pass at any height that it's
  // told. So the new place is held to all the rules, and not just to those on height.
  if not ground_violations(plan, plot, moved.footprint).is_empty() { return none }
  tallest = try apply_rules(plan, plot, moved).tallest

  // A story can't be moved. Looking for new ground is slow among many buildings, so it comes last,
  // and is skipped if the box shares ground with its new place, where nothing stands.
  own = proposal.footprint
  if not own.overlaps(moved.footprint) and not plot.has_new_ground([own]) { return none }

  Suggestion { boundary, distance, footprint: moved.footprint, roof: moved.roof, tallest }
}

// Returns the boundary that a box is too close to, if it breaks setbacks from just that one, and is
// otherwise at most too tall.
fn boundary_to_leave(violations: [Violation]) -> Boundary? {
  claim every boundary: Boundary { (result == boundary) == calls_for_move(violations, boundary) }

  var found: Boundary? = none
  for at, violation in violations {
    invariant if found is some(boundary) {
      calls_for_move(violations[..at], boundary)
    } else {
      every i in 0..at { is_too_tall(violations[i]) }
    }

    :broken_rule(finding) = violation else return none
    match finding.rule {
      :max_height(_) | :slope(_) | :max_eaves(_) => {}
      :max_built_area(_) | :max_coverage(_) | :max_pitch(_) => return none
      :setback(boundary, _) => {
        if found is some(earlier) and earlier != boundary { return none }
        found = boundary
      }
    }
  }

  found
}

fn rule_violations(findings: [Finding]) -> List<Violation> {
  claim every finding in findings {
    if finding.is_broken() { result.has(:broken_rule(finding)) }
  }

  claim every violation in result {
    violation is :broken_rule(finding) and findings.has(finding) and finding.is_broken()
  }

  claim result.map(violation => subject_of(violation)) == broken_among(findings)

  findings.filter(finding => finding.is_broken()).map(finding => Violation.broken_rule(finding))
}
