// Why no two violations are about the same thing.

part of proved

proof fn subjects_differ(plan: Plan, plot: Plot, proposal: Proposal) {
  claim subjects(plan, plot, proposal).all_distinct(subject => subject)

  rule_subjects_differ(plan.zones + plan.overlays, plot, proposal)
  join_distinct(
    ground_subjects(plan, plot, proposal.footprint),
    rule_subjects(plan.zones + plan.overlays, plot, proposal),
  )
}

proof fn rule_subjects_differ(districts: [District], plot: Plot, proposal: Proposal) {
  require have_unique_names(districts)
  claim rule_subjects(districts, plot, proposal).all_distinct(subject => subject)
  claim every subject in rule_subjects(districts, plot, proposal) {
    subject is :broken_rule(name, _) and any district in districts { district.name == name }
  }

  decreases districts.size

  if districts.last() is some(last) {
    spec earlier = districts[..districts.size - 1]
    rule_subjects_differ(earlier, plot, proposal)
    broken_rules_differ(last, plot, proposal)
    join_distinct(rule_subjects(earlier, plot, proposal), broken_rules(last, plot, proposal))
  }
}

proof fn broken_rules_differ(district: District, plot: Plot, proposal: Proposal) {
  claim broken_rules(district, plot, proposal).all_distinct(subject => subject)
  claim every subject in broken_rules(district, plot, proposal) {
    subject is :broken_rule(name, _) and name == district.name
  }
}

proof fn join_distinct(a: [Subject], b: [Subject]) {
  require a.all_distinct(subject => subject), b.all_distinct(subject => subject)
  require every subject in a { not b.has(subject) }
  claim (a + b).all_distinct(subject => subject)
}
