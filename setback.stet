// How far a box has to move to keep the setbacks from one boundary.

import ./geometry { Length, Rect }
import ./meaning { gap, is_least_move, is_too_close_after, shift }
import ./plan { Plan }
import ./plot { Boundary, Plot }
import ./rules { District }

part proofs/setback

// The moves of at least `from` centimeters, and less than `to`.
data Moves { from: Int, to: Length }

// Returns the fewest centimeters that a footprint must move straight away from a boundary, to break
// no setback from it.
//
// A longer move isn't always safer, since it can end in another zone or overlay. So each rectangle
// rules out a range of moves, and the answer is the first move that's left.
pub fn least_move(plan: Plan, plot: Plot, boundary: Boundary, footprint: Rect) -> Length {
  proved require plot.bounds.contains(footprint)
  claim is_least_move(result, plan, plot, boundary, footprint)

  in_zones = moves_ruled_out(plan.zones, plot, boundary, footprint)
  in_overlays = moves_ruled_out(plan.overlays, plot, boundary, footprint)
  first_move_left(in_zones + in_overlays)
}

fn moves_ruled_out(
  districts: [District],
  plot: Plot,
  boundary: Boundary,
  footprint: Rect,
) -> List<Moves> {
  proved require plot.bounds.contains(footprint)
  claim every distance: Int {
    if distance >= 0 {
      is_among(distance, result) == any district in districts {
        is_too_close_after(distance, district, plot, boundary, footprint)
      }
    }
  }

  var ruled_out = List<Moves>()
  for district in districts {
    ruled_out.append(moves_into_setback(district, plot, boundary, footprint))
  }

  ruled_out
}

fn moves_into_setback(
  district: District,
  plot: Plot,
  boundary: Boundary,
  footprint: Rect,
) -> List<Moves> {
  proved require plot.bounds.contains(footprint)
  claim every distance: Int {
    if distance >= 0 {
      is_among(distance, result)
        == is_too_close_after(distance, district, plot, boundary, footprint)
    }
  }

  setback = widest_setback(district, boundary)
  if setback == 0 { return [] }

  var found = List<Moves>()
  for at, rect in district.rects {
    invariant every distance: Int {
      if distance >= 0 {
        is_among(distance, found) == any done in district.rects[..at] {
          ends_in(done, setback, distance, plot, boundary, footprint)
        }
      }
    }

    if moves_into(rect, setback, plot, boundary, footprint) is some(moves) { found.push(moves) }
  }

  found
}

// Returns 0 if the district has no setback from this boundary.
fn widest_setback(district: District, boundary: Boundary) -> Length {
  claim result == 0 or district.rules.has(:setback(boundary, result))
  claim every rule in district.rules {
    if rule is :setback(from, least) and from == boundary { least <= result }
  }

  var widest: Length = 0
  for rule in district.rules {
    if rule is :setback(from, least) and from == boundary { widest = max(widest, least) }
  }

  widest
}

// Returns the moves that leave some of the footprint in `rect`, and nearer to the boundary than
// `setback`, if there are any.
fn moves_into(
  rect: Rect,
  setback: Length,
  plot: Plot,
  boundary: Boundary,
  footprint: Rect,
) -> Moves? {
  proved require plot.bounds.contains(footprint)
  claim every distance: Int {
    if distance >= 0 {
      (result is some(moves) and moves.has(distance))
        == ends_in(rect, setback, distance, plot, boundary, footprint)
    }
  } by {
    corners_decide(rect, setback, distance, plot, boundary, footprint)
  }

  piece = try rect.intersection(plot.lane(boundary, footprint))
  near = plot.distance(boundary, piece)
  if near >= setback { return none }

  // The footprint's far side gets there first, and its near side leaves last.
  far = min(near + plot.depth(boundary, piece), setback)
  start = plot.distance(boundary, footprint)
  Moves { from: near - (start + plot.depth(boundary, footprint)) + 1, to: far - start }
}

fn first_move_left(ruled_out: [Moves]) -> Length {
  claim not is_among(result, ruled_out)
  claim every distance in 0..result { is_among(distance, ruled_out) }

  in_order = ruled_out.sorted_by(moves => moves.from)
  var first: Length = 0
  for at, moves in in_order {
    // Every move before `first` is ruled out, and no range so far reaches it.
    invariant every distance in 0..first { is_among(distance, ruled_out) }
    invariant every done in in_order[..at] { done.to <= first }

    if moves.from > first { break }
    first = max(first, moves.to)
  }

  first
}
