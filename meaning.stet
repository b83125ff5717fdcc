// What the rules mean, stated for one square centimeter at a time. None of this runs: the claims
// compare the code with it.

import ./coverage { covered_squares, is_covered }
import ./geometry { Rect }
import ./plan { Plan }
import ./plot { Boundary, Plot }
import ./rules { District, Rule }

pub spec fn is_allowed(plan: Plan, plot: Plot, footprint: Rect, height: Int) -> Bool {
  is_on_zoned_plot(plan, plot, footprint)
    and keeps_all(plan.zones + plan.overlays, plot, footprint, height)
}

pub spec fn is_on_zoned_plot(plan: Plan, plot: Plot, footprint: Rect) -> Bool {
  every x in footprint.west..footprint.east {
    every y in footprint.south..footprint.north {
      plot.bounds.has(x, y) and is_covered(plan.zones.map(zone => zone.bounds), x, y)
    }
  }
}

pub spec fn keeps_all(districts: [District], plot: Plot, footprint: Rect, height: Int) -> Bool {
  every district in districts {
    every rule in district.rules { not breaks(rule, district, plot, footprint, height) }
  }
}

// A box breaks a district's rule if some square that it stands on, in that district, does.
pub spec fn breaks(
  rule: Rule,
  district: District,
  plot: Plot,
  footprint: Rect,
  height: Int,
) -> Bool {
  any x in footprint.west..footprint.east {
    any y in footprint.south..footprint.north {
      plot.bounds.has(x, y)
        and district.bounds.has(x, y)
        and not square_keeps(rule, district, plot, footprint, height, x, y)
    }
  }
}

pub spec fn square_keeps(
  rule: Rule,
  district: District,
  plot: Plot,
  footprint: Rect,
  height: Int,
  x: Int,
  y: Int,
) -> Bool {
  land = plot.bounds.intersection(district.bounds) else return true
  built = covered_squares(land, plot.buildings + [footprint])
  match rule {
    :max_height(limit) => height <= limit
    :slope(slope) => (height - slope.base) * slope.run <= gap(plot, slope.from, x, y) * slope.rise
    :setback(boundary, least) => gap(plot, boundary, x, y) >= least
    :max_built_area(limit) => built <= limit
    :max_coverage(percent) => built * 100 <= land.area() * percent
  }
}

// The centimeters between a square and a boundary of the plot.
pub spec fn gap(plot: Plot, boundary: Boundary, x: Int, y: Int) -> Int {
  (west, east) = (x - plot.bounds.west, plot.bounds.east - (x + 1))
  (south, north) = (y - plot.bounds.south, plot.bounds.north - (y + 1))
  (front, left, rear, right) = match plot.street {
    :south => (south, west, north, east)
    :west => (west, north, east, south)
    :north => (north, east, south, west)
    :east => (east, south, west, north)
  }

  match boundary {
    :front => front
    :left => left
    :rear => rear
    :right => right
  }
}

// Each rule in the place of its first mention.
pub spec fn without_repeats(rules: [Rule]) -> [Rule] {
  claim every rule: Rule { result.has(rule) == rules.has(rule) }
  claim result.all_distinct(rule => rule)

  last = rules.last() else return []
  earlier = rules[..rules.size - 1]
  if earlier.has(last) { without_repeats(earlier) } else { without_repeats(earlier) + [last] }
}
