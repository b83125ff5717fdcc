// Lemmas about a district's findings.

part of rules

// If the findings match the rules one for one, the broken ones do too.
proof fn same_are_broken(
  district: District,
  plot: Plot,
  proposal: Proposal,
  rules: [Rule],
  findings: [Finding],
) {
  require findings.size == rules.size
  require every i, finding in findings {
    finding.district == district.name
      and finding.rule == rules[i]
      and finding.is_broken()
        == breaks(rules[i], district, plot, proposal.footprint, proposal.height)
  }

  claim broken_among(findings)
    == rules
      .filter(rule => breaks(rule, district, plot, proposal.footprint, proposal.height))
      .map(rule => Subject.broken_rule(district.name, rule))
  decreases rules.size

  if not rules.is_empty() {
    same_are_broken(district, plot, proposal, rules[..rules.size - 1], findings[..rules.size - 1])
  }
}
