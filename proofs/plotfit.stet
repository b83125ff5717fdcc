// Lemmas about the list of violations.

part of plotfit

proof fn count_ground(plan: Plan, plot: Plot, footprint: Rect) {
  spec zones = plan.zones.map(zone => zone.bounds)
  claim off_plot_squares(plot, footprint) == footprint.area() - footprint.shared_area(plot.bounds)
  claim unzoned_squares(plan, plot, footprint)
    == if footprint.intersection(plot.bounds) is some(site) {
      site.area() - covered_squares(site, zones)
    } else {
      0
    }

  count_outside(footprint, plot.bounds)
  count_uncovered(footprint, plot.bounds, zones)
}
