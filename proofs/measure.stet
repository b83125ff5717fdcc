// Why the numbers that are measured on the pieces decide each rule.

part of measure

// If the rule is about the box as a whole, any square of its part will do, or for a cap any new
// one.
proof fn any_square_decides(
  rule: Rule,
  district: District,
  plot: Plot,
  proposal: Proposal,
  height: Int,
  pieces: [Rect],
) {
  require not pieces.is_empty(), make_the_part(pieces, district, plot, proposal.footprint)

  spec is_new = any piece in pieces { has_bare_square(piece, plot) }
  spec built = built_squares(district, plot, proposal.footprint)
  spec is_broken = breaks(rule, district, plot, proposal, height)
  claim match rule {
    :max_built_area(limit) => is_broken == (is_new and built > limit)
    :max_coverage(percent) =>
      is_broken == (is_new and built * 100 > land_squares(district, plot) * percent)
    :max_eaves(limit) => is_broken == (height - proposal.rise() > limit)
    :max_height(_) | :slope(_) | :setback(_, _) | :max_pitch(_) => true
  }

  prove is_covered(pieces, pieces[0].west, pieces[0].south)
}

// Each of the rules that go by the roof, in the terms that `measure_rule` needs.
proof fn roof_decides(
  rule: Rule,
  district: District,
  plot: Plot,
  proposal: Proposal,
  height: Int,
  pieces: [Rect],
) {
  require not pieces.is_empty(), make_the_part(pieces, district, plot, proposal.footprint)

  spec is_broken = breaks(rule, district, plot, proposal, height)
  claim match rule {
    :max_height(limit) => is_broken == (proposal.peak(pieces) + height - proposal.height > limit)
    :slope(slope) => is_broken == (height > tallest_box(slope, plot, proposal, pieces))
    :max_pitch(pitch) => is_broken == (proposal.rise() > greatest_rise(pitch, proposal, pieces))
    else => true
  }

  if rule is :max_height(limit) {
    peak_decides(limit, district, plot, proposal, height, pieces)
  }

  if rule is :slope(slope) {
    tallest_decides_slope(slope, district, plot, proposal, height, pieces)
  }

  if rule is :max_pitch(pitch) and proposal.roof is some(roof) {
    narrowest_decides_pitch(roof.rise, pitch, district, plot, proposal, roof, pieces)
  }
}

// What `measure_rule` works out from the pieces tells at which heights the box breaks a rule, and
// gives the true numbers.
proof fn pieces_decide(
  rule: Rule,
  district: District,
  plot: Plot,
  proposal: Proposal,
  pieces: [Rect],
) {
  spec footprint = proposal.footprint

  require not pieces.is_empty(), make_the_part(pieces, district, plot, footprint)
  require not rule.is_cap() or any piece in pieces { has_bare_square(piece, plot) }

  spec peak = proposal.peak(pieces)
  spec built = built_squares(district, plot, footprint)
  claim is_peak(peak, district, plot, proposal)
  claim every side: Boundary {
    is_least_gap(plot.least_distance(side, pieces), side, district, plot, footprint)
  } by {
    nearest_piece(plot.least_distance(side, pieces), side, district, plot, footprint, pieces)
  }

  claim every rise: Int {
    if rule is :max_pitch(pitch) and proposal.roof is some(roof) {
      is_too_steep(rise, pitch, district, plot, footprint, roof.ridge)
        == (rise > greatest_rise(pitch, proposal, pieces))
    }
  } by {
    if rule is :max_pitch(pitch) and proposal.roof is some(roof) {
      narrowest_decides_pitch(rise, pitch, district, plot, proposal, roof, pieces)
    }
  }

  claim every height: Int {
    breaks(rule, district, plot, proposal, height) == match rule {
      :max_height(limit) => peak + height - proposal.height > limit
      :slope(slope) => height > tallest_box(slope, plot, proposal, pieces)
      :setback(side, least) => plot.least_distance(side, pieces) < least
      :max_built_area(limit) => built > limit
      :max_coverage(percent) => built * 100 > land_squares(district, plot) * percent
      :max_eaves(limit) => height - proposal.rise() > limit
      :max_pitch(pitch) => proposal.rise() > greatest_rise(pitch, proposal, pieces)
    }
  } by {
    any_square_decides(rule, district, plot, proposal, height, pieces)
    roof_decides(rule, district, plot, proposal, height, pieces)
  }

  peak_decides(peak, district, plot, proposal, proposal.height, pieces)
  peak_decides(peak - 1, district, plot, proposal, proposal.height, pieces)
}

// If the findings match the rules one for one, the broken ones do too.
proof fn same_are_broken(
  district: District,
  plot: Plot,
  proposal: Proposal,
  rules: [Rule],
  findings: [Finding],
) {
  require findings.size == rules.size
  require every i, finding in findings {
    finding.district == district.name
      and finding.rule == rules[i]
      and finding.is_broken() == breaks(rules[i], district, plot, proposal, proposal.height)
  }

  claim broken_among(findings)
    == rules
      .filter(rule => breaks(rule, district, plot, proposal, proposal.height))
      .map(rule => Subject.broken_rule(district.name, rule))
  decreases rules.size

  if not rules.is_empty() {
    same_are_broken(district, plot, proposal, rules[..rules.size - 1], findings[..rules.size - 1])
  }
}

// Each rule has its finding, but for the caps that were skipped. With no new ground, no height
// breaks those.
proof fn no_finding_is_missing(
  district: District,
  plot: Plot,
  proposal: Proposal,
  pieces: [Rect],
  skips_caps: Bool,
  findings: [Finding],
) {
  spec distinct = without_repeats(district.rules)
  spec rules = distinct.filter(rule => not (skips_caps and rule.is_cap()))

  require not pieces.is_empty(), make_the_part(pieces, district, plot, proposal.footprint)
  require not skips_caps or every piece in pieces { not has_bare_square(piece, plot) }
  require findings.size == rules.size
  require every i, finding in findings {
    finding.rule == rules[i] and finding.is_right(district, plot, proposal)
  }

  claim is_measured_in(district, findings, plot, proposal)
  claim broken_among(findings) == broken_rules(district, plot, proposal)

  prove every rule in district.rules {
    every height: Height {
      rules.has(rule) or not breaks(rule, district, plot, proposal, height)
    }
  } by {
    // A cap is only broken by a square of new ground.
    any_square_decides(rule, district, plot, proposal, height, pieces)
  }

  skipped_are_kept(district, plot, proposal, distinct, skips_caps)
  same_are_broken(district, plot, proposal, rules, findings)
}

// Leaving out rules that aren't broken changes nothing.
proof fn skipped_are_kept(
  district: District,
  plot: Plot,
  proposal: Proposal,
  rules: [Rule],
  skips_caps: Bool,
) {
  require not skips_caps or every rule in rules {
    not rule.is_cap() or not breaks(rule, district, plot, proposal, proposal.height)
  }

  claim rules
      .filter(rule => not (skips_caps and rule.is_cap()))
      .filter(rule => breaks(rule, district, plot, proposal, proposal.height))
    == rules.filter(rule => breaks(rule, district, plot, proposal, proposal.height))
  decreases rules.size

  if not rules.is_empty() {
    skipped_are_kept(district, plot, proposal, rules[..rules.size - 1], skips_caps)
  }
}
