// Holds a box against a whole plan: the ground that it stands on, and the rules that apply there.

import ./coverage {
  are_disjoint, count_outside, count_uncovered, covered_squares, full_area_means_no_gap,
}
import ./geometry { Rect, a_piece_is_smaller, max_length }
import ./meaning {
  breaks, eaves, ground_subjects, has_true_areas, is_on_zoned_plot, keeps_all, off_plot_squares,
  rule_subjects, subject_of, unzoned_squares,
}
import ./measure { Finding, broken_among, is_measured_in, measure_district }
import ./plan { Plan, rects_of }
import ./plot { Height, Plot, Proposal }
import ./report { Violation }
import ./rules { District }

part proofs/verdict

// Finds the ground under a footprint where nothing may stand, whatever the rules say.
pub fn ground_violations(plan: Plan, plot: Plot, footprint: Rect) -> List<Violation> {
  claim result.is_empty() == is_on_zoned_plot(plan, plot, footprint)
  claim every violation in result { violation is not :broken_rule(_) }
  claim has_true_areas(result, plan, plot, footprint)
  claim result.map(violation => subject_of(violation)) == ground_subjects(plan, plot, footprint)

  proof count_ground(plan, plot, footprint)

  // If a footprint sticks out of the plot, one of these two corners does.
  prove footprint.has(footprint.west, footprint.south)
    and footprint.has(footprint.east - 1, footprint.north - 1)

  site = footprint.intersection(plot.bounds) else return [:off_plot(footprint.area())]

  proof a_piece_is_smaller(footprint, site)
  var violations = List<Violation>()
  if site != footprint { violations.push(:off_plot(footprint.area() - site.area())) }

  proof full_area_means_no_gap(site, rects_of(plan.zones))
  unzoned = site.area() - plan.zoned_area(site)
  if unzoned > 0 { violations.push(:unzoned(unzoned)) }
  violations
}

// What a plan's rules say of a box. To pass, it also has to have no ground violations.
pub data Verdict {
  // The zones' findings and then the overlays', whether they're broken or not.
  findings: List<Finding>,
  // The greatest height at which the box keeps every rule with the same roof, or none if it breaks
  // one at every height that leaves 1 cm of wall.
  tallest: Height?,
}

pub fn apply_rules(plan: Plan, plot: Plot, proposal: Proposal) -> Verdict {
  spec districts = plan.zones + plan.overlays

  claim every finding in result.findings {
    any district in districts { finding.is_right(district, plot, proposal) }
  }

  claim every district in districts { is_measured_in(district, result.findings, plot, proposal) }
  claim broken_among(result.findings) == rule_subjects(districts, plot, proposal)
  claim every height: Height {
    if eaves(proposal, height) >= 1 {
      keeps_all(districts, plot, proposal, height)
        == (result.tallest is some(tallest) and height <= tallest)
    }
  }

  claim if result.tallest is some(tallest) { eaves(proposal, tallest) >= 1 }

  in_zones = findings_in(plan.zones, plot, proposal)
  in_overlays = findings_in(plan.overlays, plot, proposal)
  findings = in_zones + in_overlays
  proof findings_decide(districts, findings, plot, proposal)
  tallest = tallest_allowed(findings, proposal)
  Verdict { findings, tallest }
}

fn findings_in(districts: [District], plot: Plot, proposal: Proposal) -> List<Finding> {
  proved require every district in districts { are_disjoint(district.rects) }
  claim every finding in result {
    any district in districts { finding.is_right(district, plot, proposal) }
  }

  claim every district in districts { is_measured_in(district, result, plot, proposal) }
  claim broken_among(result) == rule_subjects(districts, plot, proposal)

  var findings = List<Finding>()
  for district in districts { findings.append(measure_district(district, plot, proposal)) }

  findings
}

// Returns the greatest height that all of a proposal's findings allow, or none if that leaves no
// wall under its roof.
fn tallest_allowed(findings: [Finding], proposal: Proposal) -> Height? {
  claim every height: Height {
    if height > proposal.rise() {
      (result is some(tallest) and height <= tallest)
        == every finding in findings { finding.allows(height - proposal.height) }
    }
  }

  claim if result is some(tallest) { tallest > proposal.rise() }

  var lowest: i128 = max_length
  for finding in findings { lowest = min(lowest, finding.ceiling(proposal.height)) }

  // The roof stays as it is, and needs at least 1 cm of wall.
  if lowest > proposal.rise() { Int(lowest) } else { none }
}
