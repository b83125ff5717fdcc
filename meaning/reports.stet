// What a report's violations have to be.

part of meaning

// --- Which there are, and in what order ---

// What a violation is about, without its numbers.
pub spec type Subject = off_plot | unzoned | broken_rule(Text, Rule)

pub spec fn subject_of(violation: Violation) -> Subject {
  match violation {
    :off_plot(_) => :off_plot
    :unzoned(_) => :unzoned
    :broken_rule(finding) => :broken_rule(finding.district, finding.rule)
  }
}

// All that's wrong with a proposal, in the order that a resident is told.
pub spec fn subjects(plan: Plan, plot: Plot, proposal: Proposal) -> [Subject] {
  ground_subjects(plan, plot, proposal.footprint)
    + rule_subjects(plan.zones + plan.overlays, plot, proposal)
}

pub spec fn ground_subjects(plan: Plan, plot: Plot, footprint: Rect) -> [Subject] {
  (if off_plot_squares(plot, footprint) > 0 { [Subject.off_plot] } else { [] })
    + if unzoned_squares(plan, plot, footprint) > 0 { [Subject.unzoned] } else { [] }
}

pub spec fn rule_subjects(districts: [District], plot: Plot, proposal: Proposal) -> [Subject] {
  districts.flat_map(district => broken_rules(district, plot, proposal))
}

pub spec fn broken_rules(district: District, plot: Plot, proposal: Proposal) -> [Subject] {
  without_repeats(district.rules)
    .filter(rule => breaks(rule, district, plot, proposal, proposal.height))
    .map(rule => Subject.broken_rule(district.name, rule))
}

// Each rule in the place of its first mention.
pub spec fn without_repeats(rules: [Rule]) -> [Rule] {
  claim every rule: Rule { result.has(rule) == rules.has(rule) }
  claim result.all_distinct(rule => rule)

  last = rules.last() else return []
  earlier = rules[..rules.size - 1]
  if earlier.has(last) { without_repeats(earlier) } else { without_repeats(earlier) + [last] }
}

// --- Ground that's off the plot or unzoned ---

// An area is reported just when there is one, and it's the number of such squares.
pub spec fn has_true_areas(
  violations: [Violation],
  plan: Plan,
  plot: Plot,
  footprint: Rect,
) -> Bool {
  off_plot = off_plot_squares(plot, footprint)
  unzoned = unzoned_squares(plan, plot, footprint)
  (off_plot > 0) == (any violation in violations { violation is :off_plot(_) })
    and (unzoned > 0) == (any violation in violations { violation is :unzoned(_) })
    and every violation in violations {
      match violation {
        :off_plot(area) => area == off_plot
        :unzoned(area) => area == unzoned
        :broken_rule(_) => true
      }
    }
}

pub spec fn off_plot_squares(plot: Plot, footprint: Rect) -> Int {
  footprint.count_squares((x, y) => not plot.bounds.has(x, y))
}

// Ground that's off the plot isn't called unzoned too, even if it's in no zone.
pub spec fn unzoned_squares(plan: Plan, plot: Plot, footprint: Rect) -> Int {
  zones = rects_of(plan.zones)
  footprint.count_squares((x, y) => plot.bounds.has(x, y) and not is_covered(zones, x, y))
}

// --- The pieces to highlight ---

// There's one piece for each rectangle that the footprint reaches on the plot, in the same order.
pub spec fn has_true_part(pieces: [Rect], district: District, plot: Plot, footprint: Rect) -> Bool {
  reached = district.rects.filter(rect => reaches(rect, plot, footprint))
  pieces.size == reached.size
    and every i, piece in pieces { is_piece_of(piece, reached[i], plot, footprint) }
}

pub spec fn reaches(rect: Rect, plot: Plot, footprint: Rect) -> Bool {
  any x in footprint.west..footprint.east {
    any y in footprint.south..footprint.north { plot.bounds.has(x, y) and rect.has(x, y) }
  }
}

// A piece is just the footprint's squares that are on the plot and in its rectangle.
pub spec fn is_piece_of(piece: Rect, rect: Rect, plot: Plot, footprint: Rect) -> Bool {
  every x: Int {
    every y: Int {
      piece.has(x, y) == (footprint.has(x, y) and plot.bounds.has(x, y) and rect.has(x, y))
    }
  }
}

// --- The limit and the actual value ---

// A finding's limit is the last whole number that keeps its rule, and its actual value is the
// proposal's own. For a slope, the two differ by just what the box has to come down.
pub spec fn has_true_numbers(
  finding: Finding,
  district: District,
  plot: Plot,
  proposal: Proposal,
) -> Bool {
  (limit, actual) = (finding.limit, finding.actual)
  lowered = proposal.height - (actual - limit)
  built = built_squares(district, plot, proposal.footprint)
  match finding.rule {
    :max_height(greatest) => limit == greatest and is_peak(actual, district, plot, proposal)
    :slope(_) => is_peak(actual, district, plot, proposal)
      and not breaks(finding.rule, district, plot, proposal, lowered)
      and breaks(finding.rule, district, plot, proposal, lowered + 1)
    :setback(boundary, least) =>
      limit == least and is_least_gap(actual, boundary, district, plot, proposal.footprint)
    :max_built_area(cap) => limit == cap and actual == built
    :max_coverage(percent) =>
      limit * 100 <= land_squares(district, plot) * percent < (limit + 1) * 100 and actual == built
    :max_eaves(greatest) => limit == greatest and actual == eaves(proposal, proposal.height)
    :max_pitch(pitch) => if proposal.roof is some(roof) {
      actual == roof.rise
        and not is_too_steep(limit, pitch, district, plot, proposal.footprint, roof.ridge)
        and is_too_steep(limit + 1, pitch, district, plot, proposal.footprint, roof.ridge)
    } else {
      limit == 0 and actual == 0
    }
  }
}

// The box's highest point over its part in a district, rounded up.
pub spec fn is_peak(peak: Int, district: District, plot: Plot, proposal: Proposal) -> Bool {
  not rises_above(peak, district, plot, proposal, proposal.height)
    and rises_above(peak - 1, district, plot, proposal, proposal.height)
}

// Whether the box is higher than `level` anywhere over its part in a district.
pub spec fn rises_above(
  level: Int,
  district: District,
  plot: Plot,
  proposal: Proposal,
  height: Int,
) -> Bool {
  opaque

  footprint = proposal.footprint
  any x in footprint.west..footprint.east {
    any y in footprint.south..footprint.north {
      is_in_part(district, plot, footprint, x, y)
        and not square_is_at_most(level, proposal, height, x, y)
    }
  }
}

pub spec fn is_least_gap(
  least: Int,
  boundary: Boundary,
  district: District,
  plot: Plot,
  footprint: Rect,
) -> Bool {
  (every x in footprint.west..footprint.east {
    every y in footprint.south..footprint.north {
      if is_in_part(district, plot, footprint, x, y) { gap(plot, boundary, x, y) >= least }
    }
  })
    and any x in footprint.west..footprint.east {
      any y in footprint.south..footprint.north {
        is_in_part(district, plot, footprint, x, y) and gap(plot, boundary, x, y) == least
      }
    }
}

// Whether a roof with this ridge would break a pitch limit, if it had this rise.
pub spec fn is_too_steep(
  rise: Int,
  pitch: Pitch,
  district: District,
  plot: Plot,
  footprint: Rect,
  ridge: Ridge,
) -> Bool {
  opaque

  any x in footprint.west..footprint.east {
    any y in footprint.south..footprint.north {
      is_in_part(district, plot, footprint, x, y)
        and rise * pitch.run > face_width(footprint, ridge, x, y) * pitch.rise
    }
  }
}
