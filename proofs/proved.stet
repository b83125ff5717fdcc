// Lemmas for what a resident relies on.

part of proved

proof fn subjects_differ(plan: Plan, plot: Plot, proposal: Proposal) {
  claim subjects(plan, plot, proposal).all_distinct(subject => subject)

  rule_subjects_differ(plan.zones + plan.overlays, plot, proposal)
  join_distinct(
    ground_subjects(plan, plot, proposal.footprint),
    rule_subjects(plan.zones + plan.overlays, plot, proposal),
  )
}

proof fn rule_subjects_differ(districts: [District], plot: Plot, proposal: Proposal) {
  require have_unique_names(districts)
  claim rule_subjects(districts, plot, proposal).all_distinct(subject => subject)
  claim every subject in rule_subjects(districts, plot, proposal) {
    subject is :broken_rule(name, _) and any district in districts { district.name == name }
  }

  decreases districts.size

  if districts.last() is some(last) {
    spec earlier = districts[..districts.size - 1]
    rule_subjects_differ(earlier, plot, proposal)
    broken_rules_differ(last, plot, proposal)
    join_distinct(rule_subjects(earlier, plot, proposal), broken_rules(last, plot, proposal))
  }
}

proof fn broken_rules_differ(district: District, plot: Plot, proposal: Proposal) {
  claim broken_rules(district, plot, proposal).all_distinct(subject => subject)
  claim every subject in broken_rules(district, plot, proposal) {
    subject is :broken_rule(name, _) and name == district.name
  }
}

proof fn join_distinct(a: [Subject], b: [Subject]) {
  require a.all_distinct(subject => subject), b.all_distinct(subject => subject)
  require every subject in a { not b.has(subject) }
  claim (a + b).all_distinct(subject => subject)
}

spec fn shows_fault(finding: Finding) -> Bool {
  if finding.rule is :setback(_, _) {
    0 <= finding.actual < finding.limit
  } else {
    0 <= finding.limit < finding.actual
  }
}

proof fn true_numbers_show_fault(
  finding: Finding,
  district: District,
  plot: Plot,
  asked: Proposal,
) {
  require breaks(finding.rule, district, plot, asked.footprint, asked.height)
  require has_true_part(finding, district, plot, asked.footprint)
  require has_true_numbers(finding, district, plot, asked)
  claim shows_fault(finding)

  if finding.rule is :max_height(_) | :slope(_) {
    taller_breaks_too(finding.rule, district, plot, asked.footprint, asked.height, finding.limit)
    flat_breaks_no_height(finding.rule, district, plot, asked.footprint, finding.limit + 1)
  }
}

proof fn taller_breaks_too(
  rule: Rule,
  district: District,
  plot: Plot,
  footprint: Rect,
  low: Int,
  high: Int,
) {
  claim if low <= high and breaks(rule, district, plot, footprint, low) {
    breaks(rule, district, plot, footprint, high)
  }
}

proof fn flat_breaks_no_height(
  rule: Rule,
  district: District,
  plot: Plot,
  footprint: Rect,
  height: Int,
) {
  require rule is :max_height(_) | :slope(_)
  claim if height <= 0 { not breaks(rule, district, plot, footprint, height) }
}
