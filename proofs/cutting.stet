// Why it doesn't matter how zones, overlays and standing buildings are cut into rectangles.
//
// The argument is made once, for both kinds of cut together: `a` is asked about the plot `on_a`,
// and `b` about `on_b`. To cut just the plan or just the buildings, pass the other twice.

part of proved

spec fn is_recut_plan(a: Plan, b: Plan) -> Bool {
  are_recut(a.zones, b.zones) and are_recut(a.overlays, b.overlays)
}

// --- The same boxes are allowed ---

proof fn recut_ground_is_the_same(a: [District], b: [District]) {
  require are_recut(a, b)
  claim same_ground(rects_of(a), rects_of(b))
  decreases a.size

  if not a.is_empty() { recut_ground_is_the_same(a[..a.size - 1], b[..a.size - 1]) }
}

proof fn recut_zones_cover_alike(a: Plan, b: Plan, on_a: Plot, on_b: Plot, footprint: Rect) {
  require are_recut(a.zones, b.zones), has_same_buildings(on_a, on_b)
  claim is_on_zoned_plot(a, on_a, footprint) == is_on_zoned_plot(b, on_b, footprint)
  claim unzoned_squares(a, on_a, footprint) == unzoned_squares(b, on_b, footprint)

  recut_ground_is_the_same(a.zones, b.zones)
}

proof fn same_buildings_break_alike(
  rule: Rule,
  district: District,
  a: Plot,
  b: Plot,
  box: Proposal,
  height: Int,
) {
  require has_same_buildings(a, b)
  claim breaks(rule, district, a, box, height) == breaks(rule, district, b, box, height)

  spec footprint = box.footprint
  same_cover_counts_alike(
    a.bounds,
    district.rects,
    a.buildings + [footprint],
    b.buildings + [footprint],
  )
  prove every x in footprint.west..footprint.east {
    every y in footprint.south..footprint.north {
      square_keeps(rule, district, a, box, height, x, y)
        == square_keeps(rule, district, b, box, height, x, y)
    }
  }
}

proof fn recut_breaks_alike(
  rule: Rule,
  a: District,
  b: District,
  on_a: Plot,
  on_b: Plot,
  asked: Proposal,
  height: Int,
) {
  require is_recut(a, b), has_same_buildings(on_a, on_b)
  claim breaks(rule, a, on_a, asked, height) == breaks(rule, b, on_b, asked, height)

  // Cut the district first, and then the buildings.
  same_ground_counts_alike(on_a.bounds, a.rects, b.rects, on_a.buildings + [asked.footprint])
  same_buildings_break_alike(rule, b, on_a, on_b, asked, height)
}

proof fn recut_allows_alike(
  a: Plan,
  b: Plan,
  on_a: Plot,
  on_b: Plot,
  asked: Proposal,
  height: Int,
) {
  require is_recut_plan(a, b), has_same_buildings(on_a, on_b)
  claim is_allowed(a, on_a, asked, height) == is_allowed(b, on_b, asked, height)

  recut_zones_cover_alike(a, b, on_a, on_b, asked.footprint)
  recut_districts_keep_alike(a.zones + a.overlays, b.zones + b.overlays, on_a, on_b, asked, height)
}

proof fn recut_districts_keep_alike(
  a: [District],
  b: [District],
  on_a: Plot,
  on_b: Plot,
  asked: Proposal,
  height: Int,
) {
  require are_recut(a, b), has_same_buildings(on_a, on_b)
  claim keeps_all(a, on_a, asked, height) == keeps_all(b, on_b, asked, height)

  prove every i in 0..a.size {
    every rule in a[i].rules {
      breaks(rule, a[i], on_a, asked, height) == breaks(rule, b[i], on_b, asked, height)
    }
  } by {
    recut_breaks_alike(rule, a[i], b[i], on_a, on_b, asked, height)
  }
}

// --- The violations are about the same things ---

proof fn recut_subjects_agree(a: Plan, b: Plan, on_a: Plot, on_b: Plot, asked: Proposal) {
  require is_recut_plan(a, b), has_same_buildings(on_a, on_b)
  claim subjects(a, on_a, asked) == subjects(b, on_b, asked)

  recut_zones_cover_alike(a, b, on_a, on_b, asked.footprint)
  recut_rule_subjects_agree(a.zones + a.overlays, b.zones + b.overlays, on_a, on_b, asked)
}

proof fn recut_rule_subjects_agree(
  a: [District],
  b: [District],
  on_a: Plot,
  on_b: Plot,
  asked: Proposal,
) {
  require are_recut(a, b), has_same_buildings(on_a, on_b)
  claim rule_subjects(a, on_a, asked) == rule_subjects(b, on_b, asked)
  decreases a.size

  if not a.is_empty() {
    recut_rule_subjects_agree(a[..a.size - 1], b[..a.size - 1], on_a, on_b, asked)
    recut_broken_rules_agree(a[a.size - 1], b[a.size - 1], on_a, on_b, asked)
  }
}

proof fn recut_broken_rules_agree(
  a: District,
  b: District,
  on_a: Plot,
  on_b: Plot,
  asked: Proposal,
) {
  require is_recut(a, b), has_same_buildings(on_a, on_b)
  claim broken_rules(a, on_a, asked) == broken_rules(b, on_b, asked)

  prove every rule in without_repeats(a.rules) {
    breaks(rule, a, on_a, asked, asked.height) == breaks(rule, b, on_b, asked, asked.height)
  } by {
    recut_breaks_alike(rule, a, b, on_a, on_b, asked, asked.height)
  }

  filter_same(
    without_repeats(a.rules),
    rule => breaks(rule, a, on_a, asked, asked.height),
    rule => breaks(rule, b, on_b, asked, asked.height),
  )
}

// --- On one plot, they have the same numbers ---

// Names are unique, so two findings with one name are about the same district.
proof fn recut_findings_agree(
  one: Finding,
  other: Finding,
  a: [District],
  b: [District],
  plot: Plot,
  asked: Proposal,
) {
  require are_recut(a, b), have_unique_names(a)
  require one.district == other.district, one.rule == other.rule
  require any district in a {
    district.name == one.district and has_true_numbers(one, district, plot, asked)
  }

  require any district in b {
    district.name == other.district and has_true_numbers(other, district, plot, asked)
  }

  claim one.limit == other.limit and one.actual == other.actual

  if b.find_where(
    district => district.name == other.district and has_true_numbers(other, district, plot, asked)
  ) is some(i) {
    recut_numbers_agree(one, other, a[i], b[i], plot, asked)
  }
}

proof fn recut_numbers_agree(
  one: Finding,
  other: Finding,
  a: District,
  b: District,
  plot: Plot,
  asked: Proposal,
) {
  require is_recut(a, b), one.rule == other.rule
  require has_true_numbers(one, a, plot, asked), has_true_numbers(other, b, plot, asked)
  claim one.limit == other.limit and one.actual == other.actual

  same_ground_counts_alike(plot.bounds, a.rects, b.rects, plot.buildings + [asked.footprint])
  if one.rule is :max_height(_) | :slope(_) {
    recut_peaks_agree(one.actual, other.actual, a, b, plot, asked)
  }

  // If either limit were the lower, the other's would break the rule.
  if one.rule is :slope(slope) {
    spec in_a = asked.height - (one.actual - one.limit)
    spec in_b = asked.height - (other.actual - other.limit)
    recut_breaks_alike(one.rule, a, b, plot, plot, asked, in_b)
    recut_breaks_alike(one.rule, a, b, plot, plot, asked, in_b + 1)
    taller_breaks_too(slope, a, plot, asked, in_a + 1, in_b)
    taller_breaks_too(slope, a, plot, asked, in_b + 1, in_a)
  }

  if one.rule is :max_pitch(pitch) and asked.roof is some(roof) {
    recut_is_as_steep(other.limit, pitch, a, b, plot, asked.footprint, roof.ridge)
    recut_is_as_steep(other.limit + 1, pitch, a, b, plot, asked.footprint, roof.ridge)
  }
}

proof fn recut_peaks_agree(
  one: Int,
  other: Int,
  a: District,
  b: District,
  plot: Plot,
  asked: Proposal,
) {
  require is_recut(a, b), is_peak(one, a, plot, asked), is_peak(other, b, plot, asked)
  claim one == other

  recut_rises_alike(other, a, b, plot, asked)
  rises_above_less(one, other - 1, a, plot, asked)
}

proof fn recut_rises_alike(level: Int, a: District, b: District, plot: Plot, asked: Proposal) {
  require is_recut(a, b)
  claim rises_above(level, a, plot, asked, asked.height)
    == rises_above(level, b, plot, asked, asked.height)
}

proof fn recut_is_as_steep(
  rise: Int,
  pitch: Pitch,
  a: District,
  b: District,
  plot: Plot,
  footprint: Rect,
  ridge: Ridge,
) {
  require is_recut(a, b)
  claim is_too_steep(rise, pitch, a, plot, footprint, ridge)
    == is_too_steep(rise, pitch, b, plot, footprint, ridge)
}

// --- The suggestion is the same ---

spec fn call_for_the_same_move(a: [Violation], b: [Violation]) -> Bool {
  every boundary: Boundary { calls_for_move(a, boundary) == calls_for_move(b, boundary) }
}

proof fn same_subjects_call_for_the_same_move(a: [Violation], b: [Violation]) {
  require a.map(violation => subject_of(violation)) == b.map(violation => subject_of(violation))
  claim call_for_the_same_move(a, b)
}

proof fn recut_is_as_close(
  distance: Int,
  a: District,
  b: District,
  on_a: Plot,
  on_b: Plot,
  boundary: Boundary,
  footprint: Rect,
) {
  require is_recut(a, b), has_same_buildings(on_a, on_b)
  claim is_too_close_after(distance, a, on_a, boundary, footprint)
    == is_too_close_after(distance, b, on_b, boundary, footprint)

  prove every x: Int {
    every y: Int {
      is_in_setback(a, on_a, boundary, x, y) == is_in_setback(b, on_b, boundary, x, y)
    }
  }
}

proof fn recut_moves_as_far(
  distance: Int,
  a: Plan,
  b: Plan,
  on_a: Plot,
  on_b: Plot,
  boundary: Boundary,
  footprint: Rect,
) {
  require is_recut_plan(a, b), has_same_buildings(on_a, on_b)
  require is_least_move(distance, a, on_a, boundary, footprint)
  claim is_least_move(distance, b, on_b, boundary, footprint)

  spec (in_a, in_b) = (a.zones + a.overlays, b.zones + b.overlays)
  prove every tried in 0..=distance {
    every i in 0..in_a.size {
      is_too_close_after(tried, in_a[i], on_a, boundary, footprint)
        == is_too_close_after(tried, in_b[i], on_b, boundary, footprint)
    }
  } by {
    recut_is_as_close(tried, in_a[i], in_b[i], on_a, on_b, boundary, footprint)
  }
}

// If one report has a suggestion, the other has the same move, and at least that height.
proof fn recut_suggests_as_much(
  one: Report,
  other: Report,
  a: Plan,
  b: Plan,
  on_a: Plot,
  on_b: Plot,
  asked: Proposal,
) {
  require is_recut_plan(a, b), has_same_buildings(on_a, on_b)
  require call_for_the_same_move(one.violations, other.violations)
  require is_given_when_due_at_true_height(one.suggestion, one.violations, a, on_a, asked)
  require is_given_when_due_at_true_height(other.suggestion, other.violations, b, on_b, asked)
  require if one.suggestion is some(given) { is_true_move(given, one.violations, a, on_a, asked) }
  require if other.suggestion is some(given) {
    is_true_move(given, other.violations, b, on_b, asked)
  }

  claim if one.suggestion is some(given) {
    other.suggestion is some(also)
      and also.tallest >= given.tallest
      and Suggestion { ..also, tallest: given.tallest } == given
  }

  if one.suggestion is some(given) {
    spec moved = Proposal { footprint: given.footprint, height: asked.height, roof: given.roof }
    recut_allows_alike(a, b, on_a, on_b, moved, given.tallest)
    recut_moves_as_far(given.distance, a, b, on_a, on_b, given.boundary, asked.footprint)
    prove is_allowed(a, on_a, moved, given.tallest)
    prove is_moved_away(given.footprint, given.roof, asked, on_b, given.boundary, given.distance)
    prove has_bare_square(asked.footprint, on_b) and is_vacant(on_b, given.footprint)
    if other.suggestion is some(also) {
      prove also.boundary == given.boundary
      there_is_one_least_move(
        given.distance, also.distance, b, on_b, given.boundary, asked.footprint,
      )
    }
  }
}

proof fn recut_suggestions_agree(a: Plan, b: Plan, on_a: Plot, on_b: Plot, asked: Proposal) {
  spec (one, other) = (check(a, on_a, asked), check(b, on_b, asked))

  require is_recut_plan(a, b), has_same_buildings(on_a, on_b)

  claim one.suggestion == other.suggestion

  recut_subjects_agree(a, b, on_a, on_b, asked)
  same_subjects_call_for_the_same_move(one.violations, other.violations)
  recut_suggests_as_much(one, other, a, b, on_a, on_b, asked)
  recut_suggests_as_much(other, one, b, a, on_b, on_a, asked)
}
