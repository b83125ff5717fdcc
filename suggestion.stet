// Where a box that's too close to a boundary could go.

import ./geometry { Length, Rect }
import ./meaning {
  calls_for_move, gap, is_given_when_due_at_true_height, is_least_move, is_moved_away,
  is_too_close_after, is_too_tall, is_true_move, shift,
}
import ./plan { Plan }
import ./plot { Boundary, Distance, Plot, Proposal, side_of }
import ./report { Suggestion, Violation }
import ./roof { Roof }
import ./rules { District }
import ./verdict { apply_rules, ground_violations }

part proofs/suggestion

// Returns the place that a box with these violations could move to, and how tall it may be there.
// Only one place is tried: the nearest that keeps the setbacks from the boundary that it's too
// close to.
pub fn suggest(plan: Plan, plot: Plot, proposal: Proposal, violations: [Violation]) -> Suggestion? {
  proved require plot.bounds.contains(proposal.footprint)
    or any violation in violations { violation is :off_plot(_) }
  claim if result is some(given) { is_true_move(given, violations, plan, plot, proposal) }
  claim is_given_when_due_at_true_height(result, violations, plan, plot, proposal)

  boundary = try boundary_to_leave(violations)
  distance = least_move(plan, plot, boundary, proposal.footprint)
  moved = try move_away(plot, boundary, proposal, distance)
  if plot.has_building_on(moved.footprint) { return none }

  // A move may break a rule that no height mends, and a box has to pass at any height that it's
  // told. So the new place is held to all the rules, and not just to those on height.
  if not ground_violations(plan, plot, moved.footprint).is_empty() { return none }
  tallest = try apply_rules(plan, plot, moved).tallest

  // A story can't be moved. Looking for new ground is slow among many buildings, so it comes last,
  // and is skipped if the box shares ground with its new place, where nothing stands.
  own = proposal.footprint
  if not own.overlaps(moved.footprint) and not plot.has_new_ground([own]) { return none }

  Suggestion { boundary, distance, footprint: moved.footprint, roof: moved.roof, tallest }
}

// Returns the boundary that a box is too close to, if it breaks setbacks from just that one, and is
// otherwise at most too tall.
fn boundary_to_leave(violations: [Violation]) -> Boundary? {
  claim every boundary: Boundary { (result == boundary) == calls_for_move(violations, boundary) }

  var found: Boundary? = none
  for at, violation in violations {
    invariant if found is some(boundary) {
      calls_for_move(violations[..at], boundary)
    } else {
      every i in 0..at { is_too_tall(violations[i]) }
    }

    :broken_rule(finding) = violation else return none
    match finding.rule {
      :max_height(_) | :slope(_) | :max_eaves(_) => {}
      :max_built_area(_) | :max_coverage(_) | :max_pitch(_) => return none
      :setback(boundary, _) => {
        if found is some(earlier) and earlier != boundary { return none }
        found = boundary
      }
    }
  }

  found
}

// Moves a box straight away from a boundary, roof and all. Returns none if it would leave the map.
fn move_away(plot: Plot, boundary: Boundary, box: Proposal, distance: Length) -> Proposal? {
  claim if result is some(moved) {
    is_moved_away(moved.footprint, moved.roof, box, plot, boundary, distance)
      and moved.height == box.height
  }

  claim every moved: Proposal {
    if is_moved_away(moved.footprint, moved.roof, box, plot, boundary, distance)
        and moved.height == box.height {
      result == moved
    }
  }

  (x, y) = match side_of(boundary, plot.street) {
    :north => (0, -distance)
    :east => (-distance, 0)
    :south => (0, distance)
    :west => (distance, 0)
  }

  footprint = try box.footprint.moved(x, y)
  roof = box.roof else return Proposal { ..box, footprint }
  Proposal { ..box, footprint, roof: Roof { ..roof, ridge: try roof.ridge.moved(x, y) } }
}

// The moves of at least `from` centimeters, and less than `to`.
data Moves { from: Int, to: Length }

// Returns the fewest centimeters that a footprint must move straight away from a boundary, to break
// no setback from it.
//
// A longer move isn't always safer, since it can end in another zone or overlay. So each rectangle
// rules out a range of moves, and the answer is the first move that's left.
fn least_move(plan: Plan, plot: Plot, boundary: Boundary, footprint: Rect) -> Length {
  proved require plot.bounds.contains(footprint)
  claim is_least_move(result, plan, plot, boundary, footprint)

  in_zones = moves_ruled_out(plan.zones, plot, boundary, footprint)
  in_overlays = moves_ruled_out(plan.overlays, plot, boundary, footprint)
  first_move_left(in_zones + in_overlays)
}

fn moves_ruled_out(
  districts: [District],
  plot: Plot,
  boundary: Boundary,
  footprint: Rect,
) -> List<Moves> {
  proved require plot.bounds.contains(footprint)
  claim every distance: Int {
    if distance >= 0 {
      is_among(distance, result) == any district in districts {
        is_too_close_after(distance, district, plot, boundary, footprint)
      }
    }
  }

  var ruled_out = List<Moves>()
  for district in districts {
    ruled_out.append(moves_into_setback(district, plot, boundary, footprint))
  }

  ruled_out
}

fn moves_into_setback(
  district: District,
  plot: Plot,
  boundary: Boundary,
  footprint: Rect,
) -> List<Moves> {
  proved require plot.bounds.contains(footprint)
  claim every distance: Int {
    if distance >= 0 {
      is_among(distance, result)
        == is_too_close_after(distance, district, plot, boundary, footprint)
    }
  }

  setback = widest_setback(district, boundary)
  if setback == 0 { return [] }

  var found = List<Moves>()
  for at, rect in district.rects {
    invariant every distance: Int {
      if distance >= 0 {
        is_among(distance, found) == any done in district.rects[..at] {
          ends_in(done, setback, distance, plot, boundary, footprint)
        }
      }
    }

    if moves_into(rect, setback, plot, boundary, footprint) is some(moves) { found.push(moves) }
  }

  found
}

// Returns 0 if the district has no setback from this boundary.
fn widest_setback(district: District, boundary: Boundary) -> Length {
  claim result == 0 or district.rules.has(:setback(boundary, result))
  claim every rule in district.rules {
    if rule is :setback(from, least) and from == boundary { least <= result }
  }

  var widest: Length = 0
  for rule in district.rules {
    if rule is :setback(from, least) and from == boundary { widest = max(widest, least) }
  }

  widest
}

// Returns the moves that leave some of the footprint in `rect`, and nearer to the boundary than
// `setback`, if there are any.
fn moves_into(
  rect: Rect,
  setback: Length,
  plot: Plot,
  boundary: Boundary,
  footprint: Rect,
) -> Moves? {
  proved require plot.bounds.contains(footprint)
  claim every distance: Int {
    if distance >= 0 {
      (result is some(moves) and moves.has(distance))
        == ends_in(rect, setback, distance, plot, boundary, footprint)
    }
  } by {
    corners_decide(rect, setback, distance, plot, boundary, footprint)
  }

  piece = try rect.intersection(lane(plot, boundary, footprint))
  near = plot.distance(boundary, piece)
  if near >= setback { return none }

  // The footprint's far side gets there first, and its near side leaves last.
  far = min(near + depth(plot, boundary, piece), setback)
  start = plot.distance(boundary, footprint)
  Moves { from: near - (start + depth(plot, boundary, footprint)) + 1, to: far - start }
}

// Returns how much farther from a boundary the far side of `part` is than its near side.
fn depth(plot: Plot, boundary: Boundary, part: Rect) -> Distance {
  match side_of(boundary, plot.street) {
    :north | :south => part.north - part.south
    :east | :west => part.east - part.west
  }
}

// Stretches `part` straight away from a boundary, to the plot's other side.
fn lane(plot: Plot, boundary: Boundary, part: Rect) -> Rect {
  proved require plot.bounds.contains(part)

  match side_of(boundary, plot.street) {
    :north => Rect { ..part, south: plot.bounds.south }
    :east => Rect { ..part, west: plot.bounds.west }
    :south => Rect { ..part, north: plot.bounds.north }
    :west => Rect { ..part, east: plot.bounds.east }
  }
}

fn first_move_left(ruled_out: [Moves]) -> Length {
  claim not is_among(result, ruled_out)
  claim every distance in 0..result { is_among(distance, ruled_out) }

  in_order = ruled_out.sorted_by(moves => moves.from)
  var first: Length = 0
  for at, moves in in_order {
    // Every move before `first` is ruled out, and no range so far reaches it.
    invariant every distance in 0..first { is_among(distance, ruled_out) }
    invariant every done in in_order[..at] { done.to <= first }

    if moves.from > first { break }
    first = max(first, moves.to)
  }

  first
}
