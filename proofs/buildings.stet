// Why it doesn't matter how the standing buildings are cut into rectangles.

part of proved

proof fn same_buildings_break_alike(
  rule: Rule,
  district: District,
  a: Plot,
  b: Plot,
  box: Proposal,
  height: Int,
) {
  require has_same_buildings(a, b)
  claim breaks(rule, district, a, box, height) == breaks(rule, district, b, box, height)

  spec footprint = box.footprint
  same_cover_counts_alike(
    a.bounds,
    district.rects,
    a.buildings + [footprint],
    b.buildings + [footprint],
  )
  prove every x in footprint.west..footprint.east {
    every y in footprint.south..footprint.north {
      square_keeps(rule, district, a, box, height, x, y)
        == square_keeps(rule, district, b, box, height, x, y)
    }
  }
}

proof fn same_buildings_allow_alike(plan: Plan, a: Plot, b: Plot, box: Proposal, height: Int) {
  require has_same_buildings(a, b)
  claim is_allowed(plan, a, box, height) == is_allowed(plan, b, box, height)

  prove every district in plan.zones + plan.overlays {
    every rule in district.rules {
      breaks(rule, district, a, box, height) == breaks(rule, district, b, box, height)
    }
  } by {
    same_buildings_break_alike(rule, district, a, b, box, height)
  }
}

proof fn same_buildings_give_same_subjects(
  districts: [District],
  a: Plot,
  b: Plot,
  asked: Proposal,
) {
  require has_same_buildings(a, b)
  claim rule_subjects(districts, a, asked) == rule_subjects(districts, b, asked)
  decreases districts.size

  if districts.last() is some(last) {
    same_buildings_give_same_subjects(districts[..districts.size - 1], a, b, asked)
    prove every rule in without_repeats(last.rules) {
      breaks(rule, last, a, asked, asked.height) == breaks(rule, last, b, asked, asked.height)
    } by {
      same_buildings_break_alike(rule, last, a, b, asked, asked.height)
    }

    filter_same(
      without_repeats(last.rules),
      rule => breaks(rule, last, a, asked, asked.height),
      rule => breaks(rule, last, b, asked, asked.height),
    )
  }
}

proof fn same_subjects_call_for_the_same_move(a: [Violation], b: [Violation]) {
  require a.map(violation => subject_of(violation)) == b.map(violation => subject_of(violation))
  claim call_for_the_same_move(a, b)
}

proof fn buildings_change_no_distance(
  distance: Int,
  plan: Plan,
  a: Plot,
  b: Plot,
  boundary: Boundary,
  footprint: Rect,
) {
  require has_same_buildings(a, b), is_least_move(distance, plan, a, boundary, footprint)
  claim is_least_move(distance, plan, b, boundary, footprint)

  prove every tried in 0..=distance {
    every district in plan.zones + plan.overlays {
      is_too_close_after(tried, district, a, boundary, footprint)
        == is_too_close_after(tried, district, b, boundary, footprint)
    }
  }
}

// If one plot gets a suggestion, the other gets the same move, and at least that height.
proof fn same_buildings_suggest_as_much(
  one: Suggestion?,
  other: Suggestion?,
  in_a: [Violation],
  in_b: [Violation],
  plan: Plan,
  a: Plot,
  b: Plot,
  asked: Proposal,
) {
  require has_same_buildings(a, b), call_for_the_same_move(in_a, in_b)
  require has_true_height(one, in_a, plan, a, asked), has_true_height(other, in_b, plan, b, asked)
  require if one is some(given) { is_true_move(given, in_a, plan, a, asked) }
  require if other is some(given) { is_true_move(given, in_b, plan, b, asked) }
  claim if one is some(given) {
    other is some(also)
      and also.tallest >= given.tallest
      and Suggestion { ..also, tallest: given.tallest } == given
  }

  if one is some(given) {
    spec moved = Proposal { footprint: given.footprint, height: asked.height, roof: given.roof }
    same_buildings_allow_alike(plan, a, b, moved, given.tallest)
    buildings_change_no_distance(given.distance, plan, a, b, given.boundary, asked.footprint)
    prove is_allowed(plan, a, moved, given.tallest)
    prove is_moved_away(given.footprint, given.roof, asked, b, given.boundary, given.distance)
    prove has_bare_square(asked.footprint, b) and is_vacant(b, given.footprint)
    if other is some(also) {
      prove also.boundary == given.boundary
      there_is_one_least_move(
        given.distance, also.distance, plan, b, given.boundary, asked.footprint,
      )
    }
  }
}
