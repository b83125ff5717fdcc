// Why the areas and the findings decide whether a box is allowed.

part of verdict

// The areas that the code gets by subtracting are the numbers of squares that the claims count.
proof fn count_ground(plan: Plan, plot: Plot, footprint: Rect) {
  spec zones = rects_of(plan.zones)
  claim off_plot_squares(plot, footprint) == footprint.area() - footprint.shared_area(plot.bounds)
  claim unzoned_squares(plan, plot, footprint)
    == if footprint.intersection(plot.bounds) is some(site) {
      site.area() - covered_squares(site, zones)
    } else {
      0
    }

  count_outside(footprint, plot.bounds)
  count_uncovered(footprint, plot.bounds, zones)
}

// If each rule has its finding and each finding is right, the findings alone give the verdict.
pub proof fn findings_decide(
  districts: [District],
  findings: [Finding],
  plot: Plot,
  proposal: Proposal,
) {
  require every finding in findings {
    any district in districts { finding.is_right(district, plot, proposal) }
  }

  require every district in districts { is_measured_in(district, findings, plot, proposal) }
  claim keeps_all(districts, plot, proposal, proposal.height)
    == every finding in findings { not finding.is_broken() }
  claim every height: Height {
    keeps_all(districts, plot, proposal, height)
      == every finding in findings { finding.allows(height - proposal.height) }
  }

  claim every district in districts {
    every rule in district.rules {
      if breaks(rule, district, plot, proposal, proposal.height) {
        any finding in findings {
          finding.is_broken() and finding.district == district.name and finding.rule == rule
        }
      }
    }
  }
}
