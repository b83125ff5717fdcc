// What the least move means for someone who comes back with the moved box.

part of proved

proof fn too_close_means_broken(
  district: District,
  plot: Plot,
  asked: Proposal,
  moved: Proposal,
  boundary: Boundary,
  distance: Int,
) {
  require is_moved_away(moved.footprint, moved.roof, asked, plot, boundary, distance)
  claim is_too_close_after(distance, district, plot, boundary, asked.footprint)
    == any rule in district.rules {
      rule is :setback(from, _)
        and from == boundary
        and breaks(rule, district, plot, moved, moved.height)
    }

  prove shift(plot, boundary, distance)
    == (moved.footprint.west - asked.footprint.west, moved.footprint.south - asked.footprint.south)
}

proof fn too_close_means_told(
  plan: Plan,
  plot: Plot,
  asked: Proposal,
  moved: Proposal,
  boundary: Boundary,
  distance: Int,
) {
  require is_moved_away(moved.footprint, moved.roof, asked, plot, boundary, distance)
  claim (any district in plan.zones + plan.overlays {
    is_too_close_after(distance, district, plot, boundary, asked.footprint)
  }) == any violation in check(plan, plot, moved).violations { is_too_close(violation, boundary) }

  prove every district in plan.zones + plan.overlays {
    is_too_close_after(distance, district, plot, boundary, asked.footprint)
      == any rule in district.rules {
        rule is :setback(from, _)
          and from == boundary
          and breaks(rule, district, plot, moved, moved.height)
      }
  } by {
    too_close_means_broken(district, plot, asked, moved, boundary, distance)
  }
}

proof fn there_is_one_least_move(
  one: Int,
  other: Int,
  plan: Plan,
  plot: Plot,
  boundary: Boundary,
  footprint: Rect,
) {
  require is_least_move(one, plan, plot, boundary, footprint)
  require is_least_move(other, plan, plot, boundary, footprint)
  claim one == other
}
