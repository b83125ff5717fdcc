// Compares `check` with a slow model that looks at one square centimeter at a time. The model
// shares none of the library's geometry.

import random
import ./geometry { Rect }
import ./helpers { rect, squares }
import ./plan { Plan }
import ./plot { Boundary, Direction, Plot, Proposal }
import ./plotfit { check }
import ./report { Violation }
import ./rules { District, Rule, Slope }

type Square = (Int, Int)

// No generated zone allows more than this.
const top_height = 9

// Counts the steps from a square to a boundary of the plot.
fn steps_to(boundary: Boundary, from: Square, plot: Plot) -> Int {
  (ahead_x, ahead_y) = match plot.street {
    :south => (0, 1)
    :north => (0, -1)
    :west => (1, 0)
    :east => (-1, 0)
  }

  (step_x, step_y) = match boundary {
    :rear => (ahead_x, ahead_y)
    :front => (-ahead_x, -ahead_y)
    :left => (-ahead_y, ahead_x)
    :right => (ahead_y, -ahead_x)
  }

  var steps = 0
  while is_in((from.0 + (steps + 1) * step_x, from.1 + (steps + 1) * step_y), plot.bounds) {
    steps += 1
  }

  steps
}

fn is_in(square: Square, area: Rect) -> Bool {
  area.west <= square.0 < area.east and area.south <= square.1 < area.north
}

fn breaks(rule: Rule, district: District, plot: Plot, box: Proposal) -> Bool {
  land = squares(plot.bounds).filter(square => is_in(square, district.bounds))
  built = land.count(square => {
    is_in(square, box.footprint) or plot.buildings.any(building => is_in(square, building))
  })

  land.any(
    square => is_in(square, box.footprint) and match rule {
      :max_height(limit) => box.height > limit
      :slope(slope) => {
        (box.height - slope.base) * slope.run > steps_to(slope.from, square, plot) * slope.rise
      }
      :setback(boundary, least) => steps_to(boundary, square, plot) < least
      :max_built_area(limit) => built > limit
      :max_coverage(percent) => built * 100 > land.size * percent
    }
  )
}

// What the model knows of a violation.
type Reason = off_plot(Int) | unzoned(Int) | broken_rule(Text, Rule)

fn reason_of(violation: Violation) -> Reason {
  match violation {
    :off_plot(area) => :off_plot(area)
    :unzoned(area) => :unzoned(area)
    :broken_rule(finding) => :broken_rule(finding.district, finding.rule)
  }
}

fn reasons(zones: [District], overlays: [District], plot: Plot, box: Proposal) -> List<Reason> {
  var found = List<Reason>()
  off_plot = squares(box.footprint).count(square => not is_in(square, plot.bounds))
  if off_plot > 0 { found.push(:off_plot(off_plot)) }

  unzoned = squares(box.footprint).count(square => {
    is_in(square, plot.bounds) and not zones.any(zone => is_in(square, zone.bounds))
  })

  if unzoned > 0 { found.push(:unzoned(unzoned)) }

  for district in zones + overlays {
    for rule in district.rules {
      if breaks(rule, district, plot, box) { found.push(:broken_rule(district.name, rule)) }
    }
  }

  found
}

// Returns a rectangle between `low` and `high` on both axes.
fn draw_rect(edit rng: random.Rng, low: Int, high: Int) -> Rect {
  west = low + rng.below(high - low)
  south = low + rng.below(high - low)
  rect(west, south, west + 1 + rng.below(high - west), south + 1 + rng.below(high - south))
}

fn draw_rule(edit rng: random.Rng) -> Rule {
  boundary = Boundary.all[rng.below(4)]
  match rng.below(5) {
    0 => :max_height(rng.below(12))
    1 => :slope(Slope {
      from: boundary,
      base: rng.below(5),
      rise: rng.below(4),
      run: 1 + rng.below(3),
    })
    2 => :setback(boundary, rng.below(4))
    3 => :max_built_area(rng.below(30))
    else => :max_coverage(rng.below(101))
  }
}

// Cuts the map in four near its middle, and now and then leaves a quarter unzoned.
fn draw_zones(edit rng: random.Rng) -> List<District> {
  (x, y) = (rng.below(7) - 3, rng.below(7) - 3)
  var zones = List<District>()
  for bounds in [rect(-9, -9, x, y), rect(x, -9, 9, y), rect(-9, y, x, 9), rect(x, y, 9, 9)] {
    if rng.below(12) == 0 { continue }
    rules: List<Rule> = [:max_height(1 + rng.below(top_height)), draw_rule(edit rng)]
    zones.push(District { name: "zone {zones.size}", bounds, rules })
  }

  zones
}

test "violations and the tallest height agree with the model" (seed: u64) {
  var rng = random.new(seed), with_height = 0
  for _ in 0..100 {
    zones = draw_zones(edit rng)
    overlays = List.filled_by(rng.below(3), at => {
      District {
        name: "overlay {at}",
        bounds: draw_rect(edit rng, -6, 6),
        rules: [draw_rule(edit rng)],
      }
    })

    plot = Plot {
      bounds: rect(-3 - rng.below(3), -3 - rng.below(3), 3 + rng.below(3), 3 + rng.below(3)),
      street: Direction.all[rng.below(4)],
      buildings: List.filled_by(rng.below(4), _ => draw_rect(edit rng, -6, 6)),
    }

    plan = Plan.compile(zones, overlays)
    footprint = draw_rect(edit rng, -4, 4)
    tallest = check(plan, plot, Proposal { footprint, height: 1 }).tallest
    if tallest is not none { with_height += 1 }

    for height in 1..=top_height + 1 {
      box = Proposal { footprint, height }
      report = check(plan, plot, box)
      expected = reasons(zones, overlays, plot, box)
      expect report.violations.map(violation => reason_of(violation)) == expected
      expect report.tallest == tallest
      expect expected.is_empty() == (tallest is some(limit) and height <= limit)
    }
  }

  // The comparison would say little if all the footprints passed, or none did.
  expect 0 < with_height < 100
}
