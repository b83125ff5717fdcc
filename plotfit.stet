// Checks a proposed building against a zoning plan.

import ./geometry { max_length }
import ./plan { Plan }
import ./plot { Height, Plot, Proposal }
import ./report { Report, Violation }
import ./rules { Finding }

// Returns each violation of the proposal, and the tallest version that's allowed on its footprint.
export fn check(plan: Plan, plot: Plot, proposal: Proposal) -> Report {
  footprint = proposal.footprint
  site = footprint.intersection(plot.bounds)
    else return Report { violations: [:off_plot(footprint.area())], tallest: none }

  var violations = List<Violation>()
  if site != footprint { violations.push(:off_plot(footprint.area() - site.area())) }

  unzoned = site.area() - plan.zoned_area(site)
  if unzoned > 0 { violations.push(:unzoned(unzoned)) }

  findings = plan.zones.flat_map(zone => zone.findings(plot, proposal))
    + plan.overlays.flat_map(overlay => overlay.findings(plot, proposal))
  tallest = if violations.is_empty() { tallest_allowed(findings) } else { none }

  for finding in findings {
    if finding.is_broken() { violations.push(:broken_rule(finding)) }
  }

  Report { violations, tallest }
}

fn tallest_allowed(findings: [Finding]) -> Height? {
  var lowest = max_length
  for finding in findings { lowest = min(lowest, finding.ceiling()) }
  Height.of(lowest)
}
