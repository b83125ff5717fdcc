// Lemmas for what a resident relies on.

part of proved

proof fn subjects_differ(plan: Plan, plot: Plot, proposal: Proposal) {
  claim subjects(plan, plot, proposal).all_distinct(subject => subject)

  rule_subjects_differ(plan.zones + plan.overlays, plot, proposal)
}

// Two districts' subjects differ by name, and one district's differ by rule.
proof fn rule_subjects_differ(districts: [District], plot: Plot, proposal: Proposal) {
  require have_unique_names(districts)
  claim rule_subjects(districts, plot, proposal).all_distinct(subject => subject)
  claim every subject in rule_subjects(districts, plot, proposal) {
    subject is :broken_rule(name, _) and any district in districts { district.name == name }
  }

  decreases districts.size

  if districts.last() is some(last) {
    spec earlier = districts[..districts.size - 1]
    rule_subjects_differ(earlier, plot, proposal)
    broken_rules_differ(last, plot, proposal)
  }
}

proof fn broken_rules_differ(district: District, plot: Plot, proposal: Proposal) {
  claim broken_rules(district, plot, proposal).all_distinct(subject => subject)
  claim every subject in broken_rules(district, plot, proposal) {
    subject is :broken_rule(name, _) and name == district.name
  }
}

spec fn shows_fault(finding: Finding) -> Bool {
  if finding.rule is :setback(_, _) {
    0 <= finding.actual < finding.limit
  } else {
    0 <= finding.limit < finding.actual
  }
}

proof fn true_numbers_show_fault(
  finding: Finding,
  district: District,
  plot: Plot,
  asked: Proposal,
) {
  require breaks(finding.rule, district, plot, asked, asked.height)
  require has_true_part(finding.pieces, district, plot, asked.footprint)
  require has_true_numbers(finding, district, plot, asked)
  claim shows_fault(finding)

  spec (limit, actual) = (finding.limit, finding.actual)
  if finding.rule is :max_height(_) { rises_above_less(actual, limit, district, plot, asked) }

  if finding.rule is :slope(slope) {
    spec lowered = asked.height - (actual - limit)
    taller_breaks_too(slope, district, plot, asked, asked.height, lowered)
    sunken_box_is_under(slope, district, plot, asked, actual)
    taller_breaks_too(slope, district, plot, asked, lowered + 1, asked.height - actual)
  }
}
