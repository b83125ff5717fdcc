// Lemmas about the list of violations.

part of plotfit

proof fn count_ground(plan: Plan, plot: Plot, footprint: Rect) {
  spec zones = plan.zones.map(zone => zone.bounds)
  claim off_plot_squares(plot, footprint) == footprint.area() - footprint.shared_area(plot.bounds)
  claim unzoned_squares(plan, plot, footprint)
    == if footprint.intersection(plot.bounds) is some(site) {
      site.area() - covered_squares(site, zones)
    } else {
      0
    }

  count_outside(footprint, plot.bounds)
  count_uncovered(footprint, plot.bounds, zones)
}

proof fn broken_in_both(a: [Finding], b: [Finding]) {
  claim broken_among(a + b) == broken_among(a) + broken_among(b)
}

proof fn broken_in_turn(districts: [District], plot: Plot, proposal: Proposal) {
  require every district in districts { district.findings(plot, proposal) returns _ }
  claim broken_among(districts.flat_map(district => district.findings(plot, proposal)))
    == rule_subjects(districts, plot, proposal)
  decreases districts.size

  if districts.last() is some(last) {
    spec earlier = districts[..districts.size - 1]
    broken_in_turn(earlier, plot, proposal)
    broken_in_both(
      earlier.flat_map(district => district.findings(plot, proposal)),
      last.findings(plot, proposal),
    )
  }
}

proof fn still_measured(district: District, all: [Finding], plot: Plot, proposal: Proposal) {
  require district.findings(plot, proposal) returns _
  require every finding in district.findings(plot, proposal) { all.has(finding) }
  claim district.is_measured_in(all, plot, proposal)
}
