// What follows from meaning.stet when a box is raised or lowered.

part of proved

// Only the `height` that's passed beside a proposal counts, and not its own.
proof fn own_height_is_ignored(
  districts: [District],
  plot: Plot,
  a: Proposal,
  b: Proposal,
  height: Int,
) {
  require a.footprint == b.footprint, a.roof == b.roof
  claim keeps_all(districts, plot, a, height) == keeps_all(districts, plot, b, height)

  prove every district in districts {
    every rule in district.rules {
      breaks(rule, district, plot, a, height) == breaks(rule, district, plot, b, height)
    }
  } by {
    same_shape_breaks_alike(rule, district, plot, a, b, height)
  }
}

proof fn same_shape_breaks_alike(
  rule: Rule,
  district: District,
  plot: Plot,
  a: Proposal,
  b: Proposal,
  height: Int,
) {
  require a.footprint == b.footprint, a.roof == b.roof
  claim breaks(rule, district, plot, a, height) == breaks(rule, district, plot, b, height)

  prove every x in a.footprint.west..a.footprint.east {
    every y in a.footprint.south..a.footprint.north {
      square_keeps(rule, district, plot, a, height, x, y)
        == square_keeps(rule, district, plot, b, height, x, y)
    }
  }
}

// Every point of the top goes up with the walls.
proof fn top_moves_with_height(asked: Proposal, from: Int, to: Int, point: Point) {
  require asked.footprint.has_point(point)

  spec before = top_at(asked, from, point.x, point.y)
  spec after = top_at(asked, to, point.x, point.y)
  claim before.1 >= 1 and after.1 == before.1 and after.0 == before.0 + (to - from) * before.1
}

proof fn rises_above_less(low: Int, high: Int, district: District, plot: Plot, asked: Proposal) {
  claim if low <= high and rises_above(high, district, plot, asked, asked.height) {
    rises_above(low, district, plot, asked, asked.height)
  }
}

proof fn lower_point_is_under(
  slope: Slope,
  plot: Plot,
  asked: Proposal,
  low: Int,
  high: Int,
  point: Point,
) {
  require low <= high, asked.footprint.has_point(point)
  claim if point_is_under(slope, plot, asked, high, point.x, point.y) {
    point_is_under(slope, plot, asked, low, point.x, point.y)
  }

  // The top comes down with the walls, and the slope stays where it is.
  top_moves_with_height(asked, low, high, point)
  mul_nonnegative(high - low, top_at(asked, low, point.x, point.y).1)
}

proof fn taller_breaks_too(
  slope: Slope,
  district: District,
  plot: Plot,
  asked: Proposal,
  low: Int,
  high: Int,
) {
  claim if low <= high and breaks(:slope(slope), district, plot, asked, low) {
    breaks(:slope(slope), district, plot, asked, high)
  }

  spec footprint = asked.footprint
  if low <= high {
    prove every x in footprint.west..footprint.east {
      every y in footprint.south..footprint.north {
        if square_is_under(slope, plot, asked, high, x, y) {
          square_is_under(slope, plot, asked, low, x, y)
        }
      }
    } by {
      lower_point_is_under(slope, plot, asked, low, high, Point { x, y })
      lower_point_is_under(slope, plot, asked, low, high, Point { x: x + 1, y })
      lower_point_is_under(slope, plot, asked, low, high, Point { x: x + 1, y: y + 1 })
    }
  }
}

proof fn sunken_point_is_under(slope: Slope, plot: Plot, asked: Proposal, peak: Int, point: Point) {
  require asked.footprint.has_point(point), plot.bounds.has_point(point)
  require point_is_at_most(peak, asked, asked.height, point.x, point.y)
  claim point_is_under(slope, plot, asked, asked.height - peak, point.x, point.y)
}

// No slope is below the ground, so a box never has to come down by more than its peak.
proof fn sunken_box_is_under(
  slope: Slope,
  district: District,
  plot: Plot,
  asked: Proposal,
  peak: Int,
) {
  require not rises_above(peak, district, plot, asked, asked.height)
  claim not breaks(:slope(slope), district, plot, asked, asked.height - peak)

  spec footprint = asked.footprint
  prove every x in footprint.west..footprint.east {
    every y in footprint.south..footprint.north {
      if is_in_part(district, plot, footprint, x, y) {
        square_is_under(slope, plot, asked, asked.height - peak, x, y)
      }
    }
  } by {
    sunken_point_is_under(slope, plot, asked, peak, Point { x, y })
    sunken_point_is_under(slope, plot, asked, peak, Point { x: x + 1, y })
    sunken_point_is_under(slope, plot, asked, peak, Point { x, y: y + 1 })
    sunken_point_is_under(slope, plot, asked, peak, Point { x: x + 1, y: y + 1 })
  }
}
