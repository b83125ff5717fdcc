// Why it's enough to measure a part by its pieces, and those at their edges.

part of rules

proof fn pieces_are_true(district: District, plot: Plot, footprint: Rect, site: Rect) {
  require footprint.intersection(plot.bounds) == site

  spec pieces = district.rects.filter_map(rect => rect.intersection(site))
  claim has_true_part(pieces, district, plot, footprint)
  claim make_the_part(pieces, district, plot, footprint)

  pieces_match(district.rects, plot, footprint, site)
  pieces_make_the_part(pieces, district, plot, footprint)
}

proof fn pieces_match(rects: [Rect], plot: Plot, footprint: Rect, site: Rect) {
  require footprint.intersection(plot.bounds) == site

  spec pieces = rects.filter_map(rect => rect.intersection(site))
  spec reached = rects.filter(rect => reaches(rect, plot, footprint))
  claim pieces.size == reached.size
  claim every i, piece in pieces { is_piece_of(piece, reached[i], plot, footprint) }

  decreases rects.size

  if rects.last() is some(last) { pieces_match(rects[..rects.size - 1], plot, footprint, site) }
}

// Together, the pieces are just the footprint's part in the district.
spec fn make_the_part(pieces: [Rect], district: District, plot: Plot, footprint: Rect) -> Bool {
  (every piece in pieces { plot.bounds.contains(piece) and footprint.contains(piece) })
    and every x in footprint.west..footprint.east {
      every y in footprint.south..footprint.north {
        is_covered(pieces, x, y) == is_in_part(district, plot, footprint, x, y)
      }
    }
}

proof fn pieces_make_the_part(pieces: [Rect], district: District, plot: Plot, footprint: Rect) {
  require has_true_part(pieces, district, plot, footprint)
  claim make_the_part(pieces, district, plot, footprint)

  spec reached = district.rects.filter(rect => reaches(rect, plot, footprint))
  prove every i, piece in pieces { plot.bounds.contains(piece) and footprint.contains(piece) } by {
    piece_is_inside(piece, reached[i], plot, footprint)
  }
}

proof fn piece_is_inside(piece: Rect, rect: Rect, plot: Plot, footprint: Rect) {
  require is_piece_of(piece, rect, plot, footprint)
  claim plot.bounds.contains(piece) and footprint.contains(piece)

  prove piece.has(piece.west, piece.south) and piece.has(piece.east - 1, piece.north - 1)
}

// Whichever boundary it is, one of two opposite corners is a piece's nearest square.
proof fn nearest_corner(boundary: Boundary, plot: Plot, piece: Rect) {
  require plot.bounds.contains(piece)
  claim every x in piece.west..piece.east {
    every y in piece.south..piece.north {
      gap(plot, boundary, x, y) >= plot.distance(boundary, piece)
    }
  }

  claim gap(plot, boundary, piece.west, piece.south) == plot.distance(boundary, piece)
    or gap(plot, boundary, piece.east - 1, piece.north - 1) == plot.distance(boundary, piece)
}

proof fn nearest_piece(
  least: Int,
  boundary: Boundary,
  district: District,
  plot: Plot,
  footprint: Rect,
  pieces: [Rect],
) {
  require make_the_part(pieces, district, plot, footprint)
  require every piece in pieces { least <= plot.distance(boundary, piece) }
  require any piece in pieces { least == plot.distance(boundary, piece) }
  claim is_least_gap(least, boundary, district, plot, footprint)

  if pieces.first_where(piece => least == plot.distance(boundary, piece)) is some(piece) {
    nearest_corner(boundary, plot, piece)
  }
}

// A slope is lowest over the nearest square, which decides for a flat top.
proof fn nearest_decides_slope(
  slope: Slope,
  least: Distance,
  district: District,
  plot: Plot,
  proposal: Proposal,
  height: Int,
) {
  require proposal.roof is none, is_least_gap(least, slope.from, district, plot, proposal.footprint)
  claim breaks(:slope(slope), district, plot, proposal, height)
    == (height > slope.tallest_flat_top(least))

  spec footprint = proposal.footprint
  prove every x in footprint.west..footprint.east {
    every y in footprint.south..footprint.north {
      square_is_under(slope, plot, proposal, height, x, y)
        == ((height - slope.base) * slope.run <= gap(plot, slope.from, x, y) * slope.rise)
    }
  } by {
    flat_square_is_under(slope, plot, proposal, height, x, y)
  }
}

pub proof fn flat_square_is_under(
  slope: Slope,
  plot: Plot,
  proposal: Proposal,
  height: Int,
  x: Int,
  y: Int,
) {
  require proposal.roof is none
  claim square_is_under(slope, plot, proposal, height, x, y)
    == ((height - slope.base) * slope.run <= gap(plot, slope.from, x, y) * slope.rise)
}

// If the rule is about the box as a whole, any square of its part will do, or for a cap any new
// one.
proof fn any_square_decides(
  rule: Rule,
  district: District,
  plot: Plot,
  proposal: Proposal,
  height: Int,
  pieces: [Rect],
) {
  require not pieces.is_empty(), make_the_part(pieces, district, plot, proposal.footprint)

  spec is_new = any piece in pieces { has_bare_square(piece, plot) }
  spec built = built_squares(district, plot, proposal.footprint)
  spec is_broken = breaks(rule, district, plot, proposal, height)
  claim match rule {
    :max_built_area(limit) => is_broken == (is_new and built > limit)
    :max_coverage(percent) =>
      is_broken == (is_new and built * 100 > land_squares(district, plot) * percent)
    :max_eaves(limit) => is_broken == (height - proposal.rise() > limit)
    :max_height(_) | :slope(_) | :setback(_, _) | :max_pitch(_) => true
  }

  prove is_covered(pieces, pieces[0].west, pieces[0].south)
}

// What `measure` works out from the pieces tells at which heights the box breaks a rule, and gives
// the true numbers.
proof fn pieces_decide(
  rule: Rule,
  district: District,
  plot: Plot,
  proposal: Proposal,
  pieces: [Rect],
) {
  spec footprint = proposal.footprint

  require not pieces.is_empty(), make_the_part(pieces, district, plot, footprint)
  require not rule.is_cap() or any piece in pieces { has_bare_square(piece, plot) }

  spec peak = proposal.peak(pieces)
  spec built = built_squares(district, plot, footprint)
  claim is_peak(peak, district, plot, proposal)
  claim every side: Boundary {
    is_least_gap(plot.least_distance(side, pieces), side, district, plot, footprint)
  } by {
    nearest_piece(plot.least_distance(side, pieces), side, district, plot, footprint, pieces)
  }

  claim every rise: Int {
    if rule is :max_pitch(pitch) and proposal.roof is some(roof) {
      is_too_steep(rise, pitch, district, plot, footprint, roof.ridge)
        == (rise > pitch.greatest_rise(proposal, pieces))
    }
  } by {
    if rule is :max_pitch(pitch) and proposal.roof is some(roof) {
      narrowest_decides_pitch(rise, pitch, district, plot, proposal, roof, pieces)
    }
  }

  claim every height: Int {
    breaks(rule, district, plot, proposal, height) == match rule {
      :max_height(limit) => peak + height - proposal.height > limit
      :slope(slope) => height > slope.tallest_box(plot, proposal, pieces)
      :setback(side, least) => plot.least_distance(side, pieces) < least
      :max_built_area(limit) => built > limit
      :max_coverage(percent) => built * 100 > land_squares(district, plot) * percent
      :max_eaves(limit) => height - proposal.rise() > limit
      :max_pitch(pitch) => proposal.rise() > pitch.greatest_rise(proposal, pieces)
    }
  } by {
    any_square_decides(rule, district, plot, proposal, height, pieces)
    roof_decides(rule, district, plot, proposal, height, pieces)
  }

  peak_decides(peak, district, plot, proposal, proposal.height, pieces)
  peak_decides(peak - 1, district, plot, proposal, proposal.height, pieces)
}

// If the findings match the rules one for one, the broken ones do too.
proof fn same_are_broken(
  district: District,
  plot: Plot,
  proposal: Proposal,
  rules: [Rule],
  findings: [Finding],
) {
  require findings.size == rules.size
  require every i, finding in findings {
    finding.district == district.name
      and finding.rule == rules[i]
      and finding.is_broken() == breaks(rules[i], district, plot, proposal, proposal.height)
  }

  claim broken_among(findings)
    == rules
      .filter(rule => breaks(rule, district, plot, proposal, proposal.height))
      .map(rule => Subject.broken_rule(district.name, rule))
  decreases rules.size

  if not rules.is_empty() {
    same_are_broken(district, plot, proposal, rules[..rules.size - 1], findings[..rules.size - 1])
  }
}

// With no new ground, no height breaks a cap, so the caps can be left out.
proof fn skipped_caps_are_kept(
  district: District,
  plot: Plot,
  proposal: Proposal,
  pieces: [Rect],
  skips_caps: Bool,
) {
  require not pieces.is_empty(), make_the_part(pieces, district, plot, proposal.footprint)
  require not skips_caps or every piece in pieces { not has_bare_square(piece, plot) }

  spec distinct = without_repeats(district.rules)
  claim every rule in district.rules {
    every height: Height {
      not (skips_caps and rule.is_cap()) or not breaks(rule, district, plot, proposal, height)
    }
  } by {
    any_square_decides(rule, district, plot, proposal, height, pieces)
  }

  claim distinct
        .filter(rule => not (skips_caps and rule.is_cap()))
        .filter(rule => breaks(rule, district, plot, proposal, proposal.height))
      == distinct.filter(rule => breaks(rule, district, plot, proposal, proposal.height)) by {
    skipped_are_kept(district, plot, proposal, distinct, skips_caps)
  }
}

// Leaving out rules that aren't broken changes nothing.
proof fn skipped_are_kept(
  district: District,
  plot: Plot,
  proposal: Proposal,
  rules: [Rule],
  skips_caps: Bool,
) {
  require not skips_caps or every rule in rules {
    not rule.is_cap() or not breaks(rule, district, plot, proposal, proposal.height)
  }

  claim rules
      .filter(rule => not (skips_caps and rule.is_cap()))
      .filter(rule => breaks(rule, district, plot, proposal, proposal.height))
    == rules.filter(rule => breaks(rule, district, plot, proposal, proposal.height))
  decreases rules.size

  if not rules.is_empty() {
    skipped_are_kept(district, plot, proposal, rules[..rules.size - 1], skips_caps)
  }
}
