// Why it's enough to measure a part at its edges.

part of rules

spec fn corners_keep(
  rule: Rule,
  district: District,
  plot: Plot,
  footprint: Rect,
  height: Int,
  part: Rect,
) -> Bool {
  square_keeps(rule, district, plot, footprint, height, part.west, part.south)
    and square_keeps(rule, district, plot, footprint, height, part.east - 1, part.north - 1)
}

// Whichever boundary a rule is about, one of two opposite corners is the part's nearest square.
proof fn corners_decide(
  rule: Rule,
  district: District,
  plot: Plot,
  footprint: Rect,
  height: Int,
  land: Rect,
  part: Rect,
) {
  require plot.bounds.intersection(district.bounds) == land, footprint.intersection(land) == part
  claim breaks(rule, district, plot, footprint, height)
    == not corners_keep(rule, district, plot, footprint, height, part)
}

proof fn nearest_corner(
  rule: Rule,
  district: District,
  plot: Plot,
  footprint: Rect,
  land: Rect,
  part: Rect,
) {
  require plot.bounds.intersection(district.bounds) == land, footprint.intersection(land) == part
  claim if rule is :setback(boundary, _) {
    is_least_gap(plot.distance(boundary, part), boundary, district, plot, footprint)
  }
}

// If the findings match the rules one for one, the broken ones do too.
proof fn same_are_broken(
  district: District,
  plot: Plot,
  proposal: Proposal,
  rules: [Rule],
  findings: [Finding],
) {
  require findings.size == rules.size
  require every i, finding in findings {
    finding.district == district.name
      and finding.rule == rules[i]
      and finding.is_broken()
        == breaks(rules[i], district, plot, proposal.footprint, proposal.height)
  }

  claim broken_among(findings)
    == rules
      .filter(rule => breaks(rule, district, plot, proposal.footprint, proposal.height))
      .map(rule => Subject.broken_rule(district.name, rule))
  decreases rules.size

  if not rules.is_empty() {
    same_are_broken(district, plot, proposal, rules[..rules.size - 1], findings[..rules.size - 1])
  }
}
