// What a report's suggestion has to be.

part of meaning

// --- What a suggestion says, and when there is one ---

// A suggestion is the move that the violations call for, of a box that's no story, to a vacant
// place. Its height leaves 1 cm of wall.
pub spec fn is_true_move(
  suggestion: Suggestion,
  violations: [Violation],
  plan: Plan,
  plot: Plot,
  asked: Proposal,
) -> Bool {
  Suggestion { boundary, distance, footprint, roof, tallest } = suggestion
  calls_for_move(violations, boundary)
    and is_least_move(distance, plan, plot, boundary, asked.footprint)
    and is_moved_away(footprint, roof, asked, plot, boundary, distance)
    and has_bare_square(asked.footprint, plot)
    and is_vacant(plot, footprint)
    and eaves(asked, tallest) >= 1
}

// A suggestion is due if the violations call for a move to a vacant place, the box is no story, and
// it's allowed there at some height. There then has to be one, and the box is allowed there just up
// to its height.
pub spec fn is_given_when_due_at_true_height(
  suggestion: Suggestion?,
  violations: [Violation],
  plan: Plan,
  plot: Plot,
  asked: Proposal,
) -> Bool {
  opaque

  every boundary: Boundary {
    every distance: Int {
      every moved: Proposal {
        if calls_for_move(violations, boundary)
            and is_least_move(distance, plan, plot, boundary, asked.footprint)
            and is_moved_away(moved.footprint, moved.roof, asked, plot, boundary, distance)
            and moved.height == asked.height
            and has_bare_square(asked.footprint, plot)
            and is_vacant(plot, moved.footprint) {
          every height: Height {
            if eaves(moved, height) >= 1 {
              is_allowed(plan, plot, moved, height)
                == (suggestion is some(given) and height <= given.tallest)
            }
          }
        }
      }
    }
  }
}

// --- Violations that call for a move ---

// Some violations say that the box is too close to this boundary, and any others that it's too
// tall.
pub spec fn calls_for_move(violations: [Violation], boundary: Boundary) -> Bool {
  (any violation in violations { is_too_close(violation, boundary) })
    and every violation in violations {
      is_too_close(violation, boundary) or is_too_tall(violation)
    }
}

pub spec fn is_too_close(violation: Violation, boundary: Boundary) -> Bool {
  violation is :broken_rule(finding) and finding.rule is :setback(from, _) and from == boundary
}

pub spec fn is_too_tall(violation: Violation) -> Bool {
  violation is :broken_rule(finding) and finding.rule is :max_height(_) | :slope(_) | :max_eaves(_)
}

// --- Where the box is moved to ---

// After this move a footprint breaks no setback from the boundary, and after a shorter one it does.
pub spec fn is_least_move(
  distance: Int,
  plan: Plan,
  plot: Plot,
  boundary: Boundary,
  footprint: Rect,
) -> Bool {
  opaque

  distance >= 0 and every tried in 0..=distance {
    (tried < distance) == any district in plan.zones + plan.overlays {
      is_too_close_after(tried, district, plot, boundary, footprint)
    }
  }
}

// Whether a footprint would break one of a district's setbacks from a boundary, after moving this
// far away from it.
pub spec fn is_too_close_after(
  distance: Int,
  district: District,
  plot: Plot,
  boundary: Boundary,
  footprint: Rect,
) -> Bool {
  opaque

  (east, north) = shift(plot, boundary, distance)
  any x in footprint.west + east..footprint.east + east {
    any y in footprint.south + north..footprint.north + north {
      is_in_setback(district, plot, boundary, x, y)
    }
  }
}

// Whether a square is on the plot, and nearer to a boundary than a district that it's in allows.
pub spec fn is_in_setback(
  district: District,
  plot: Plot,
  boundary: Boundary,
  x: Int,
  y: Int,
) -> Bool {
  plot.bounds.has(x, y) and is_covered(district.rects, x, y) and any rule in district.rules {
    rule is :setback(from, least) and from == boundary and gap(plot, boundary, x, y) < least
  }
}

// How far east and north something goes, if it moves straight away from a boundary.
pub spec fn shift(plot: Plot, boundary: Boundary, distance: Int) -> (Int, Int) {
  here = point_gap(plot, boundary, 0, 0)
  if point_gap(plot, boundary, 1, 0) > here { return (distance, 0) }
  if point_gap(plot, boundary, -1, 0) > here { return (-distance, 0) }
  if point_gap(plot, boundary, 0, 1) > here { (0, distance) } else { (0, -distance) }
}

// Whether a footprint and a roof are those of a box that's moved straight away from a boundary.
pub spec fn is_moved_away(
  footprint: Rect,
  roof: Roof?,
  box: Proposal,
  plot: Plot,
  boundary: Boundary,
  distance: Int,
) -> Bool {
  opaque

  from = box.footprint
  (x, y) = (footprint.west - from.west, footprint.south - from.south)
  point_gap(plot, boundary, footprint.west, footprint.south)
      == point_gap(plot, boundary, from.west, from.south) + distance
    and max(x, -x) + max(y, -y) == distance
    and footprint.east == from.east + x
    and footprint.north == from.north + y
    and match (box.roof, roof) {
      (none, none) => true
      (some(own), some(moved)) => moved.rise == own.rise and match own.ridge {
        :north_south(at) => moved.ridge is :north_south(to) and to == at + x
        :east_west(at) => moved.ridge is :east_west(to) and to == at + y
      }
      else => false
    }
}

// --- Standing buildings ---

// Whether `ground` has a square that no building stands on. A new story's footprint has none.
pub spec fn has_bare_square(ground: Rect, plot: Plot) -> Bool {
  any x in ground.west..ground.east {
    any y in ground.south..ground.north { not is_covered(plot.buildings, x, y) }
  }
}

// Whether no building stands on any square of a footprint.
pub spec fn is_vacant(plot: Plot, footprint: Rect) -> Bool {
  every x in footprint.west..footprint.east {
    every y in footprint.south..footprint.north { not is_covered(plot.buildings, x, y) }
  }
}
