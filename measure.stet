// Holds a box against the rules of one zone or overlay, and finds the numbers of each.

import ./coverage { are_disjoint, area_under_both, disjoint_area, is_covered }
import ./geometry { Rect, SquareCm, max_length }
import ./meaning {
  Subject, breaks, broken_rules, built_squares, has_bare_square, has_true_numbers, has_true_part,
  is_least_gap, is_peak, is_too_steep, land_squares, without_repeats,
}
import ./plot { Boundary, Height, Plot, Proposal }
import ./proofs/peak { peak_decides }
import ./proofs/pieces { make_the_part, nearest_piece, pieces_are_true, pieces_make_the_part }
import ./rules { District, Percent, Rule }
import ./slope { greatest_rise, narrowest_decides_pitch, tallest_box, tallest_decides_slope }

part proofs/measure

// One rule, held against the part of a proposal that it applies to.
pub data Finding {
  // The name of the zone or overlay that has the rule.
  district: Text,
  rule: Rule,
  // The part of the footprint that's on the plot and in that zone or overlay, as one piece for
  // each of its rectangles that the footprint reaches there, in the plan's order.
  pieces: List<Rect>,
  // What the rule comes to on that part: the greatest height or rise or the least distance in
  // centimeters, or the greatest built area in square centimeters. For a slope, it's `actual` less
  // the fewest whole centimeters that the box has to come down.
  limit: Int,
  // What the proposal has, in the same unit. Its height is that of its highest point over that
  // part, rounded up. A built area includes the buildings that stand.
  actual: Int,
}

pub fn Finding.is_broken(self) -> Bool {
  claim result == not @allows(0)

  match @rule {
    :max_height(_) | :slope(_) | :max_eaves(_) | :max_pitch(_) => @actual > @limit
    :max_built_area(_) | :max_coverage(_) => @actual > @limit
    :setback(_, _) => @actual < @limit
  }
}

// Returns the greatest height at which the box would keep this rule, or 0 if there's none. It was
// measured at the height `asked`.
pub fn Finding.ceiling(self, asked: Height) -> i128 {
  claim every height: Height { (height <= result) == @allows(height - asked) }

  match @rule {
    :max_height(_) | :slope(_) | :max_eaves(_) => i128(asked) + @limit - @actual
    :setback(_, _) | :max_built_area(_) | :max_coverage(_) | :max_pitch(_) => if @is_broken() {
      0
    } else {
      max_length
    }
  }
}

// A finding is right if its part and numbers are true, it's broken just when its rule is, and it
// allows just the heights that keep the rule.
pub spec fn Finding.is_right(self, district: District, plot: Plot, proposal: Proposal) -> Bool {
  opaque

  @district == district.name
    and district.rules.has(@rule)
    and has_true_part(@pieces, district, plot, proposal.footprint)
    and has_true_numbers(self, district, plot, proposal)
    and @is_broken() == breaks(@rule, district, plot, proposal, proposal.height)
    and every height: Height {
      @allows(height - proposal.height) == not breaks(@rule, district, plot, proposal, height)
    }
}

// Whether, going by a finding's numbers, its box would keep the rule with walls that are `extra`
// taller.
pub spec fn Finding.allows(self, extra: Int) -> Bool {
  match @rule {
    :max_height(_) | :slope(_) | :max_eaves(_) => @actual + extra <= @limit
    :setback(_, _) => @actual >= @limit
    :max_built_area(_) | :max_coverage(_) | :max_pitch(_) => @actual <= @limit
  }
}

// Each rule has its finding, unless no height could break it.
pub spec fn is_measured_in(
  district: District,
  findings: [Finding],
  plot: Plot,
  proposal: Proposal,
) -> Bool {
  every rule in district.rules {
    (any finding in findings {
      finding.rule == rule and finding.is_right(district, plot, proposal)
    }) or every height: Height { not breaks(rule, district, plot, proposal, height) }
  }
}

// What the broken findings are about, in order.
pub spec fn broken_among(findings: [Finding]) -> [Subject] {
  findings
    .filter(finding => finding.is_broken())
    .map(finding => Subject.broken_rule(finding.district, finding.rule))
}

// Holds each rule against the part of the proposal that's in the district, if there is one.
pub fn measure_district(district: District, plot: Plot, proposal: Proposal) -> List<Finding> {
  proved require are_disjoint(district.rects)
  claim every finding in result { finding.is_right(district, plot, proposal) }
  claim is_measured_in(district, result, plot, proposal)
  claim broken_among(result) == broken_rules(district, plot, proposal)

  site = proposal.footprint.intersection(plot.bounds) else return []
  pieces = district.rects.filter_map(rect => rect.intersection(site))
  proof pieces_are_true(district, plot, proposal.footprint, site)
  if pieces.is_empty() { return [] }

  // A cap is only held against a box that covers new ground here.
  distinct = distinct_rules(district)
  skips_caps = distinct.any(rule => rule.is_cap()) and not plot.has_new_ground(pieces)
  rules = distinct.filter(rule => not (skips_caps and rule.is_cap()))
  findings = rules.map(rule => measure_rule(district, rule, plot, proposal, pieces))
  proof no_finding_is_missing(district, plot, proposal, pieces, skips_caps, findings)
  findings
}

// A district may give a rule twice, but a resident should only hear of it once.
fn distinct_rules(district: District) -> List<Rule> {
  claim result == without_repeats(district.rules)

  var seen = Set<Rule>(), distinct = List<Rule>()
  for at, rule in district.rules {
    invariant every other: Rule { seen.has(other) == district.rules[..at].has(other) }

    if seen.add(rule) { distinct.push(rule) }
  }

  distinct
}

// Returns one rule's finding. `pieces` are the footprint's part in the district.
fn measure_rule(
  district: District,
  rule: Rule,
  plot: Plot,
  proposal: Proposal,
  pieces: [Rect],
) -> Finding {
  proved require district.rules.has(rule), are_disjoint(district.rects)
  proved require not pieces.is_empty(), has_true_part(pieces, district, plot, proposal.footprint)
  proved require not rule.is_cap() or plot.has_new_ground(pieces)
  claim result.rule == rule and result.is_right(district, plot, proposal)

  proof pieces_make_the_part(pieces, district, plot, proposal.footprint)
  proof pieces_decide(rule, district, plot, proposal, pieces)
  (limit, actual) = match rule {
    :max_height(limit) => (limit, proposal.peak(pieces))
    :slope(slope) => {
      peak = proposal.peak(pieces)
      (peak - (proposal.height - tallest_box(slope, plot, proposal, pieces)), peak)
    }
    :setback(boundary, least) => (least, plot.least_distance(boundary, pieces))
    :max_built_area(limit) => (limit, built_area(district, plot, proposal))
    :max_coverage(percent) => (
      share_of(disjoint_area(plot.bounds, district.rects), percent),
      built_area(district, plot, proposal),
    )
    :max_eaves(limit) => (limit, proposal.height - proposal.rise())
    :max_pitch(pitch) => (greatest_rise(pitch, proposal, pieces), proposal.rise())
  }

  Finding { district: district.name, rule, pieces, limit, actual }
}

// Counts all of the plot's ground in the district, even where the box doesn't reach.
fn built_area(district: District, plot: Plot, proposal: Proposal) -> SquareCm {
  proved require are_disjoint(district.rects)
  claim result == built_squares(district, plot, proposal.footprint)

  area_under_both(plot.bounds, district.rects, plot.buildings + [proposal.footprint])
}

fn share_of(area: SquareCm, percent: Percent) -> SquareCm { Int(i128(area) * percent / 100) }
