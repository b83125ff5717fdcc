// Why it doesn't matter how a zone or overlay is cut into rectangles.

part of proved

proof fn recut_ground_is_the_same(a: [District], b: [District]) {
  require are_recut(a, b)
  claim same_ground(rects_of(a), rects_of(b))
  decreases a.size

  if not a.is_empty() { recut_ground_is_the_same(a[..a.size - 1], b[..a.size - 1]) }
}

proof fn recut_zones_cover_alike(a: Plan, b: Plan, plot: Plot, footprint: Rect) {
  require are_recut(a.zones, b.zones)
  claim is_on_zoned_plot(a, plot, footprint) == is_on_zoned_plot(b, plot, footprint)
  claim unzoned_squares(a, plot, footprint) == unzoned_squares(b, plot, footprint)

  recut_ground_is_the_same(a.zones, b.zones)
}

proof fn recut_breaks_alike(
  rule: Rule,
  a: District,
  b: District,
  plot: Plot,
  asked: Proposal,
  height: Int,
) {
  require is_recut(a, b)
  claim breaks(rule, a, plot, asked, height) == breaks(rule, b, plot, asked, height)

  same_ground_counts_alike(plot.bounds, a.rects, b.rects, plot.buildings + [asked.footprint])
}

proof fn recut_districts_keep_alike(
  a: [District],
  b: [District],
  plot: Plot,
  asked: Proposal,
  height: Int,
) {
  require are_recut(a, b)
  claim keeps_all(a, plot, asked, height) == keeps_all(b, plot, asked, height)

  prove every i in 0..a.size {
    every rule in a[i].rules {
      breaks(rule, a[i], plot, asked, height) == breaks(rule, b[i], plot, asked, height)
    }
  } by {
    recut_breaks_alike(rule, a[i], b[i], plot, asked, height)
  }
}

proof fn recut_subjects_agree(a: [District], b: [District], plot: Plot, asked: Proposal) {
  require are_recut(a, b)
  claim rule_subjects(a, plot, asked) == rule_subjects(b, plot, asked)
  decreases a.size

  if not a.is_empty() {
    recut_subjects_agree(a[..a.size - 1], b[..a.size - 1], plot, asked)
    recut_broken_rules_agree(a[a.size - 1], b[a.size - 1], plot, asked)
  }
}

proof fn recut_broken_rules_agree(a: District, b: District, plot: Plot, asked: Proposal) {
  require is_recut(a, b)
  claim broken_rules(a, plot, asked) == broken_rules(b, plot, asked)

  prove every rule in without_repeats(a.rules) {
    breaks(rule, a, plot, asked, asked.height) == breaks(rule, b, plot, asked, asked.height)
  } by {
    recut_breaks_alike(rule, a, b, plot, asked, asked.height)
  }

  filter_same(
    without_repeats(a.rules),
    rule => breaks(rule, a, plot, asked, asked.height),
    rule => breaks(rule, b, plot, asked, asked.height),
  )
}

// Names are unique, so two findings with one name are about the same district.
proof fn recut_findings_agree(
  one: Finding,
  other: Finding,
  a: [District],
  b: [District],
  plot: Plot,
  asked: Proposal,
) {
  require are_recut(a, b), have_unique_names(a)
  require one.district == other.district, one.rule == other.rule
  require any district in a {
    district.name == one.district and has_true_numbers(one, district, plot, asked)
  }

  require any district in b {
    district.name == other.district and has_true_numbers(other, district, plot, asked)
  }

  claim one.limit == other.limit and one.actual == other.actual

  if b.find_where(
    district => district.name == other.district and has_true_numbers(other, district, plot, asked)
  ) is some(i) {
    recut_numbers_agree(one, other, a[i], b[i], plot, asked)
  }
}

proof fn recut_numbers_agree(
  one: Finding,
  other: Finding,
  a: District,
  b: District,
  plot: Plot,
  asked: Proposal,
) {
  require is_recut(a, b), one.rule == other.rule
  require has_true_numbers(one, a, plot, asked), has_true_numbers(other, b, plot, asked)
  claim one.limit == other.limit and one.actual == other.actual

  same_ground_counts_alike(plot.bounds, a.rects, b.rects, plot.buildings + [asked.footprint])
  if one.rule is :max_height(_) | :slope(_) {
    recut_peaks_agree(one.actual, other.actual, a, b, plot, asked)
  }

  // If either limit were the lower, the other's would break the rule.
  if one.rule is :slope(slope) {
    spec in_a = asked.height - (one.actual - one.limit)
    spec in_b = asked.height - (other.actual - other.limit)
    recut_breaks_alike(one.rule, a, b, plot, asked, in_b)
    recut_breaks_alike(one.rule, a, b, plot, asked, in_b + 1)
    taller_breaks_too(slope, a, plot, asked, in_a + 1, in_b)
    taller_breaks_too(slope, a, plot, asked, in_b + 1, in_a)
  }

  if one.rule is :max_pitch(pitch) and asked.roof is some(roof) {
    recut_is_as_steep(other.limit, pitch, a, b, plot, asked.footprint, roof.ridge)
    recut_is_as_steep(other.limit + 1, pitch, a, b, plot, asked.footprint, roof.ridge)
  }
}

proof fn recut_peaks_agree(
  one: Int,
  other: Int,
  a: District,
  b: District,
  plot: Plot,
  asked: Proposal,
) {
  require is_recut(a, b), is_peak(one, a, plot, asked), is_peak(other, b, plot, asked)
  claim one == other

  recut_rises_alike(other, a, b, plot, asked)
  rises_above_less(one, other - 1, a, plot, asked)
}

proof fn recut_rises_alike(level: Int, a: District, b: District, plot: Plot, asked: Proposal) {
  require is_recut(a, b)
  claim rises_above(level, a, plot, asked, asked.height)
    == rises_above(level, b, plot, asked, asked.height)
}

proof fn recut_is_as_steep(
  rise: Int,
  pitch: Pitch,
  a: District,
  b: District,
  plot: Plot,
  footprint: Rect,
  ridge: Ridge,
) {
  require is_recut(a, b)
  claim is_too_steep(rise, pitch, a, plot, footprint, ridge)
    == is_too_steep(rise, pitch, b, plot, footprint, ridge)
}

spec fn call_for_the_same_move(a: [Violation], b: [Violation]) -> Bool {
  every boundary: Boundary { calls_for_move(a, boundary) == calls_for_move(b, boundary) }
}

proof fn recut_moves_agree(a: [Violation], b: [Violation]) {
  require a.size == b.size, every i, violation in a { differ_only_in_pieces(violation, b[i]) }
  claim call_for_the_same_move(a, b)
}

proof fn recut_moves_as_far(
  distance: Int,
  a: Plan,
  b: Plan,
  plot: Plot,
  boundary: Boundary,
  footprint: Rect,
) {
  require are_recut(a.zones, b.zones), are_recut(a.overlays, b.overlays)
  require is_least_move(distance, a, plot, boundary, footprint)
  claim is_least_move(distance, b, plot, boundary, footprint)

  spec (in_a, in_b) = (a.zones + a.overlays, b.zones + b.overlays)
  prove every tried in 0..=distance {
    every i in 0..in_a.size {
      is_too_close_after(tried, in_a[i], plot, boundary, footprint)
        == is_too_close_after(tried, in_b[i], plot, boundary, footprint)
    }
  }
}

// If one plan gives a suggestion, the other gives the same move, and at least that height.
proof fn recut_suggests_as_much(
  one: Suggestion?,
  other: Suggestion?,
  in_a: [Violation],
  in_b: [Violation],
  a: Plan,
  b: Plan,
  plot: Plot,
  asked: Proposal,
) {
  require are_recut(a.zones, b.zones), are_recut(a.overlays, b.overlays)
  require call_for_the_same_move(in_a, in_b)
  require has_true_height(one, in_a, a, plot, asked), has_true_height(other, in_b, b, plot, asked)
  require if one is some(given) { is_true_move(given, in_a, a, plot, asked) }
  require if other is some(given) { is_true_move(given, in_b, b, plot, asked) }
  claim if one is some(given) {
    other is some(also)
      and also.tallest >= given.tallest
      and Suggestion { ..also, tallest: given.tallest } == given
  }

  if one is some(given) {
    spec moved = Proposal { footprint: given.footprint, height: asked.height, roof: given.roof }
    recut_zones_cover_alike(a, b, plot, moved.footprint)
    recut_districts_keep_alike(
      a.zones + a.overlays,
      b.zones + b.overlays,
      plot,
      moved,
      given.tallest,
    )
    prove is_allowed(a, plot, moved, given.tallest)
    prove is_allowed(b, plot, moved, given.tallest)
    recut_moves_as_far(given.distance, a, b, plot, given.boundary, asked.footprint)
    if other is some(also) {
      prove also.boundary == given.boundary
      there_is_one_least_move(
        given.distance, also.distance, b, plot, given.boundary, asked.footprint,
      )
    }
  }
}
