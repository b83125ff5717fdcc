// Checks a proposed building against a zoning plan.

must not panic

import ./meaning {
  breaks, eaves, has_true_areas, has_true_numbers, has_true_part, is_allowed,
  is_given_when_due_at_true_height, is_true_move, subject_of, subjects,
}
import ./measure { Finding, broken_among }
import ./plan { Plan }
import ./plot { Height, Plot, Proposal }
import ./report { Report, Violation }
import ./suggestion { suggest }
import ./verdict { apply_rules, findings_decide, ground_violations }

// Returns each violation of the proposal, and the tallest version that's allowed on its footprint
// with the same roof. If the box is too close to one boundary, it also says how far to move.
export fn check(plan: Plan, plot: Plot, proposal: Proposal) -> Report {
  spec districts = plan.zones + plan.overlays

  claim terminates

  // The verdict and the tallest height are exact, for every height that leaves 1 cm of wall.
  claim result.violations.is_empty() == is_allowed(plan, plot, proposal, proposal.height)
  claim every height: Height {
    if eaves(proposal, height) >= 1 {
      is_allowed(plan, plot, proposal, height)
        == (result.tallest is some(tallest) and height <= tallest)
    }
  }

  claim if result.tallest is some(tallest) { eaves(proposal, tallest) >= 1 }

  // Ground that's off the plot or unzoned is reported as that, to the square centimeter.
  claim has_true_areas(result.violations, plan, plot, proposal.footprint)

  // Every broken rule is reported.
  claim every district in districts {
    every rule in district.rules {
      if breaks(rule, district, plot, proposal, proposal.height) {
        any violation in result.violations {
          violation is :broken_rule(finding)
            and finding.district == district.name
            and finding.rule == rule
        }
      }
    }
  }

  // No other is, and each comes with the part to highlight, the limit and the actual value.
  claim every violation in result.violations {
    if violation is :broken_rule(finding) {
      any district in districts {
        finding.district == district.name
          and district.rules.has(finding.rule)
          and breaks(finding.rule, district, plot, proposal, proposal.height)
          and has_true_part(finding.pieces, district, plot, proposal.footprint)
          and has_true_numbers(finding, district, plot, proposal)
      }
    }
  }

  // They come in the order of the plan.
  claim result.violations.map(violation => subject_of(violation)) == subjects(plan, plot, proposal)

  // A suggestion is given just when the violations call for a move, and the moved box can be built.
  claim if result.suggestion is some(given) {
    is_true_move(given, result.violations, plan, plot, proposal)
  }

  claim is_given_when_due_at_true_height(result.suggestion, result.violations, plan, plot, proposal)

  misplaced = ground_violations(plan, plot, proposal.footprint)
  verdict = apply_rules(plan, plot, proposal)
  proof findings_decide(districts, verdict.findings, plot, proposal)
  tallest = if misplaced.is_empty() { verdict.tallest } else { none }
  violations = misplaced + rule_violations(verdict.findings)
  suggestion = suggest(plan, plot, proposal, violations)
  Report { violations, tallest, suggestion }
}

fn rule_violations(findings: [Finding]) -> List<Violation> {
  claim every finding in findings {
    if finding.is_broken() { result.has(:broken_rule(finding)) }
  }

  claim every violation in result {
    violation is :broken_rule(finding) and findings.has(finding) and finding.is_broken()
  }

  claim result.map(violation => subject_of(violation)) == broken_among(findings)

  findings.filter(finding => finding.is_broken()).map(finding => Violation.broken_rule(finding))
}
