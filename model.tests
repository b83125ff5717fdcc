// Compares `check` with a slow model that looks at one square centimeter at a time. The model
// shares none of the library's geometry.

import random
import ./geometry { Rect }
import ./helpers { rect, squares }
import ./measure { Finding }
import ./plan { Plan }
import ./plot { Boundary, Direction, Plot, Proposal }
import ./plotfit { check }
import ./report { Report, Suggestion, Violation }
import ./roof { Ridge, Roof }
import ./rules { District, Pitch, Rule, Slope }

type Square = (Int, Int)

// No generated zone allows more than this.
const top_height = 9

// Returns one step toward a boundary of the plot.
fn step_toward(boundary: Boundary, plot: Plot) -> (Int, Int) {
  (ahead_x, ahead_y) = match plot.street {
    :south => (0, 1)
    :north => (0, -1)
    :west => (1, 0)
    :east => (-1, 0)
  }

  match boundary {
    :rear => (ahead_x, ahead_y)
    :front => (-ahead_x, -ahead_y)
    :left => (-ahead_y, ahead_x)
    :right => (ahead_y, -ahead_x)
  }
}

// Counts the steps from a square or a corner to a boundary of the plot.
fn steps_to(boundary: Boundary, from: (Int, Int), plot: Plot, is_corner: Bool = false) -> Int {
  (step_x, step_y) = step_toward(boundary, plot)

  // A plot has one more row and column of corners than of squares.
  (bounds, more) = (plot.bounds, if is_corner { 1 } else { 0 })
  within = rect(bounds.west, bounds.south, bounds.east + more, bounds.north + more)

  var steps = 0
  while is_in((from.0 + (steps + 1) * step_x, from.1 + (steps + 1) * step_y), within) { steps += 1 }

  steps
}

fn is_in(square: Square, area: Rect) -> Bool {
  area.west <= square.0 < area.east and area.south <= square.1 < area.north
}

fn is_in_district(square: Square, district: District) -> Bool {
  district.rects.any(area => is_in(square, area))
}

fn is_built_on(square: Square, plot: Plot) -> Bool {
  plot.buildings.any(building => is_in(square, building))
}

// Returns the smallest rectangle around some squares.
fn outline(of: [Square]) -> Rect {
  (xs, ys) = (of.map(square => square.0).sorted(), of.map(square => square.1).sorted())
  rect(xs[0], ys[0], xs[of.size - 1] + 1, ys[of.size - 1] + 1)
}

fn corners(of: [Square]) -> List<(Int, Int)> {
  of.flat_map(((x, y)) => [(x, y), (x + 1, y), (x, y + 1), (x + 1, y + 1)])
}

// No generated footprint is over 8 cm wide, so a roof's height over a corner is a whole number of
// 840ths of a centimeter.
const scale = 840

// Returns the box's height over a corner, in those units, if it were `height` tall. A roof is the
// lower of the planes that go through its ridge and an eave.
fn top_over(corner: (Int, Int), box: Proposal, height: Int) -> Int {
  roof = box.roof else return height * scale
  (at, ridge, eaves) = match roof.ridge {
    :north_south(x) => (corner.0, x, [box.footprint.west, box.footprint.east])
    :east_west(y) => (corner.1, y, [box.footprint.south, box.footprint.north])
  }

  planes = eaves
    .filter(eave => eave != ridge)
    .map(eave => height * scale - roof.rise * scale * (at - ridge) / (eave - ridge))
  planes.min() else panic("a roof has a face")
}

// If the box doesn't fit, lowers it until it does. Returns the limit, and the highest point over
// `under` rounded up.
fn too_tall(box: Proposal, under: [Square], fits: fn(Int) -> Bool) -> (Int, Int)? {
  (lowered, _) = try exceeded(box.height, fits)
  peak = try corners(under).map(corner => top_over(corner, box, box.height).ceil_div(scale)).max()
  (peak - (box.height - lowered), peak)
}

// If `actual` doesn't fit, counts down to the greatest number that does, and returns the two.
fn exceeded(actual: Int, fits: fn(Int) -> Bool) -> (Int, Int)? {
  if fits(actual) { return none }

  var limit = actual
  while not fits(limit) { limit -= 1 }

  (limit, actual)
}

// Returns what a resident should be told of a rule, or none if the box keeps it.
fn breach(rule: Rule, district: District, plot: Plot, box: Proposal) -> Finding? {
  land = squares(plot.bounds).filter(square => is_in_district(square, district))
  under = land.filter(square => is_in(square, box.footprint))
  if under.is_empty() { return none }

  is_upward = under.all(square => is_built_on(square, plot))
  if is_upward and rule is :max_built_area(_) | :max_coverage(_) { return none }

  built = land.count(square => is_in(square, box.footprint) or is_built_on(square, plot))

  (limit, actual) = match rule {
    :max_height(limit) => try too_tall(box, under, height => {
      corners(under).all(corner => top_over(corner, box, height) <= limit * scale)
    })
    :slope(slope) => try too_tall(box, under, height => corners(under).all(corner => {
      (top_over(corner, box, height) - slope.base * scale) * slope.run
        <= steps_to(slope.from, corner, plot, is_corner: true) * slope.rise * scale
    }))
    :setback(boundary, least) => {
      nearest = try under.map(square => steps_to(boundary, square, plot)).min()
      if nearest >= least { return none }
      (least, nearest)
    }
    :max_built_area(limit) => try exceeded(built, area => area <= limit)
    :max_coverage(percent) => try exceeded(built, area => area * 100 <= land.size * percent)
    :max_eaves(limit) => try exceeded(box.height - (box.roof?.rise else 0), eaves => eaves <= limit)
    :max_pitch(pitch) => {
      // A face's steepness is how much the roof climbs across one square, in proportion to its
      // rise.
      own_rise = (try box.roof).rise
      try exceeded(own_rise, rise => under.all(((x, y)) => {
        climb = top_over((x + 1, y + 1), box, box.height) - top_over((x, y), box, box.height)
        climb.abs() * rise * pitch.run <= pitch.rise * scale * own_rise
      }))
    }
  }

  pieces = district.rects
    .map(area => under.filter(square => is_in(square, area)))
    .filter(inside => not inside.is_empty())
    .map(inside => outline(inside))

  Finding { district: district.name, rule, pieces, limit, actual }
}

fn violations(
  zones: [District],
  overlays: [District],
  plot: Plot,
  box: Proposal,
) -> List<Violation> {
  var found = List<Violation>()
  off_plot = squares(box.footprint).count(square => not is_in(square, plot.bounds))
  if off_plot > 0 { found.push(:off_plot(off_plot)) }

  unzoned = squares(box.footprint).count(square => {
    is_in(square, plot.bounds) and not zones.any(zone => is_in_district(square, zone))
  })

  if unzoned > 0 { found.push(:unzoned(unzoned)) }

  for district in zones + overlays {
    for rule in district.rules {
      if breach(rule, district, plot, box) is some(finding) {
        found.push_unique(:broken_rule(finding))
      }
    }
  }

  found
}

fn is_about_height(violation: Violation) -> Bool {
  violation is :broken_rule(finding) and finding.rule is :max_height(_) | :slope(_) | :max_eaves(_)
}

// Returns the boundary that's worth moving away from, for these violations.
fn boundary_for(found: [Violation]) -> Boundary? {
  rest = found.filter(violation => not is_about_height(violation))
  if rest.is_empty() { return none }

  Boundary.all.first_where(boundary => rest.all(violation => {
    violation is :broken_rule(finding) and finding.rule is :setback(from, _) and from == boundary
  }))
}

// Moves a box 1 cm away from a boundary.
fn step_away(boundary: Boundary, plot: Plot, box: Proposal) -> Proposal {
  (step_x, step_y) = step_toward(boundary, plot)
  footprint = outline(squares(box.footprint).map(((x, y)) => (x - step_x, y - step_y)))
  roof = box.roof.map(own => Roof {
    ..own,
    ridge: match own.ridge {
      :north_south(x) => :north_south(x - step_x)
      :east_west(y) => :east_west(y - step_y)
    },
  })

  Proposal { ..box, footprint, roof }
}

fn breaks_setback(boundary: Boundary, districts: [District], plot: Plot, box: Proposal) -> Bool {
  districts.any(district => district.rules.any(rule => {
    rule is :setback(from, _) and from == boundary and breach(rule, district, plot, box) is not none
  }))
}

fn suggestion(
  zones: [District],
  overlays: [District],
  plot: Plot,
  box: Proposal,
  found: [Violation],
) -> Suggestion? {
  if squares(box.footprint).all(square => is_built_on(square, plot)) { return none }

  boundary = try boundary_for(found)
  var moved = box, distance = 0
  while breaks_setback(boundary, zones + overlays, plot, moved) {
    moved = step_away(boundary, plot, moved)
    distance += 1
  }

  (footprint, roof) = (moved.footprint, moved.roof)
  if squares(footprint).any(square => is_built_on(square, plot)) { return none }

  // The height goes by height limits, slopes and eaves limits alone, but the box has to pass at it.
  for height in reverse (roof?.rise else 0) + 1..=top_height {
    there = violations(zones, overlays, plot, Proposal { footprint, height, roof })
    if there.any(violation => is_about_height(violation)) { continue }
    if there.is_empty() {
      return Suggestion { boundary, distance, footprint, roof, tallest: height }
    }

    break
  }

  none
}

// Returns a rectangle between `low` and `high` on both axes.
fn draw_rect(edit rng: random.Rng, low: Int, high: Int) -> Rect {
  west = low + rng.below(high - low)
  south = low + rng.below(high - low)
  rect(west, south, west + 1 + rng.below(high - west), south + 1 + rng.below(high - south))
}

fn draw_rule(edit rng: random.Rng) -> Rule {
  boundary = Boundary.all[rng.below(4)]
  match rng.below(7) {
    0 => :max_height(rng.below(12))
    1 => :slope(Slope {
      from: boundary,
      base: rng.below(5),
      rise: rng.below(4),
      run: 1 + rng.below(3),
    })
    2 => :setback(boundary, rng.below(4))
    3 => :max_built_area(rng.below(30))
    4 => :max_coverage(rng.below(101))
    5 => :max_eaves(rng.below(7))
    else => :max_pitch(Pitch { rise: rng.below(5), run: 1 + rng.below(3) })
  }
}

// Gives two boxes in three a roof.
fn draw_roof(edit rng: random.Rng, footprint: Rect) -> Roof? {
  ridge: Ridge = match rng.below(3) {
    0 => :north_south(footprint.west + rng.below(footprint.east - footprint.west + 1))
    1 => :east_west(footprint.south + rng.below(footprint.north - footprint.south + 1))
    else => return none
  }

  Roof { ridge, rise: 1 + rng.below(5) }
}

// Returns one to four rectangles, in no order.
fn draw_disjoint_rects(edit rng: random.Rng) -> List<Rect> {
  var rects = List<Rect>()
  for _ in 0..=rng.below(4) {
    next = draw_rect(edit rng, -6, 6)
    if not squares(next).any(square => rects.any(area => is_in(square, area))) { rects.push(next) }
  }

  rects
}

// Cuts the map in six near its middle, and deals the parts out to at most four zones. Now and then
// it leaves one unzoned.
fn draw_zones(edit rng: random.Rng) -> List<District> {
  (x, y) = (rng.below(7) - 3, rng.below(5) - 3)
  var parts = List<Rect>()
  for (south, north) in [(-9, y), (y, y + 2), (y + 2, 9)] {
    parts.extend([rect(-9, south, x, north), rect(x, south, 9, north)])
  }

  rng.shuffle(edit parts)
  var hands = List.filled(4, List<Rect>())
  for area in parts {
    if rng.below(16) > 0 { hands[rng.below(4)].push(area) }
  }

  var zones = List<District>()
  for rects in hands {
    if rects.is_empty() { continue }
    rules: List<Rule> = [:max_height(1 + rng.below(top_height)), draw_rule(edit rng)]
    zones.push(District { name: "zone {zones.size}", rects, rules })
  }

  zones
}

fn draw_overlays(edit rng: random.Rng) -> List<District> {
  List.filled_by(rng.below(3), at => {
    District {
      name: "overlay {at}",
      rects: draw_disjoint_rects(edit rng),
      rules: List.filled_by(1 + rng.below(2), _ => draw_rule(edit rng)),
    }
  })
}

fn draw_plot(edit rng: random.Rng) -> Plot {
  Plot {
    bounds: rect(-3 - rng.below(3), -3 - rng.below(3), 3 + rng.below(3), 3 + rng.below(3)),
    street: Direction.all[rng.below(4)],
    buildings: List.filled_by(rng.below(4), _ => draw_rect(edit rng, -6, 6)),
  }
}

test "violations and the tallest height agree with the model" (seed: u64) {
  var rng = random.new(seed), with_height = 0
  for _ in 0..100 {
    zones = draw_zones(edit rng)
    overlays = draw_overlays(edit rng)
    plot = draw_plot(edit rng)
    plan = Plan.compile(zones, overlays)
    footprint = draw_rect(edit rng, -4, 4)
    roof = draw_roof(edit rng, footprint)
    lowest = (roof?.rise else 0) + 1
    tallest = check(plan, plot, Proposal { footprint, height: lowest, roof }).tallest
    if tallest is some(limit) {
      with_height += 1
      expect lowest <= limit <= top_height
    }

    for height in lowest..=top_height + 1 {
      box = Proposal { footprint, height, roof }
      report = check(plan, plot, box)
      expected = violations(zones, overlays, plot, box)
      expect report.violations == expected
      expect report.tallest == tallest
      expect report.suggestion == suggestion(zones, overlays, plot, box, expected)
      expect expected.is_empty() == (tallest is some(limit) and height <= limit)
    }
  }

  // The comparison would say little if all the footprints passed, or none did.
  expect 0 < with_height < 100
}

// Few of the boxes above break only setbacks, so here a smaller box meets one more.
test "suggestions agree with the model, and pass if they're taken" (seed: u64) {
  var rng = random.new(seed), given = 0, withheld = 0
  for _ in 0..300 {
    zones = draw_zones(edit rng)
    setback = Rule.setback(Boundary.all[rng.below(4)], 2 + rng.below(5))
    path = District { name: "path", rects: [rect(-9, -9, 9, 9)], rules: [setback] }
    overlays = draw_overlays(edit rng) + [path]
    plot = draw_plot(edit rng)
    footprint = draw_rect(edit rng, -3, 3)
    roof = draw_roof(edit rng, footprint)
    box = Proposal { footprint, height: (roof?.rise else 0) + 1 + rng.below(5), roof }

    plan = Plan.compile(zones, overlays)
    report = check(plan, plot, box)
    expected = violations(zones, overlays, plot, box)
    expect report.violations == expected
    expect report.suggestion == suggestion(zones, overlays, plot, box, expected)
    if report.suggestion is some(moved) {
      given += 1
      taken = Proposal { footprint: moved.footprint, height: moved.tallest, roof: moved.roof }
      expect check(plan, plot, taken) == Report { violations: [], tallest: moved.tallest }
    } else if boundary_for(expected) is not none {
      withheld += 1
    }
  }

  // The comparison would say little if no move ever helped, or each did.
  expect given > 0 and withheld > 0
}

// Cuts rectangles into single squares, in no order.
fn cut_up(edit rng: random.Rng, rects: [Rect]) -> List<Rect> {
  var pieces = rects.flat_map(area => squares(area)).map(((x, y)) => rect(x, y, x + 1, y + 1))
  rng.shuffle(edit pieces)
  pieces
}

// Here the setbacks are from one boundary and on scattered ground, so a box can leave one early,
// stop between two, or have to pass several.
test "moves among scattered setbacks agree with the model, however the ground is cut" (seed: u64) {
  var rng = random.new(seed), shorter = 0
  zones = [District { name: "yard", rects: [rect(-9, -9, 9, 9)], rules: [:max_height(top_height)] }]
  for _ in 0..300 {
    boundary = Boundary.all[rng.below(4)]
    overlays = List.filled_by(1 + rng.below(3), at => District {
      name: "path {at}",
      rects: draw_disjoint_rects(edit rng),
      rules: List.filled_by(1 + rng.below(2), _ => Rule.setback(boundary, rng.below(16))),
    })

    plot = Plot { ..draw_plot(edit rng), bounds: rect(-8, -8, 8, 8) }
    (x, y) = (rng.below(9) - 5, rng.below(9) - 5)
    box = Proposal { footprint: rect(x, y, x + 1 + rng.below(3), y + 1 + rng.below(3)), height: 1 }
    found = violations(zones, overlays, plot, box)
    expected = suggestion(zones, overlays, plot, box, found)
    expect check(Plan.compile(zones, overlays), plot, box).suggestion == expected

    recut = overlays.map(path => District { ..path, rects: cut_up(edit rng, path.rects) })
    in_pieces = Plot { ..plot, buildings: cut_up(edit rng, plot.buildings) }
    expect check(Plan.compile(zones, recut), in_pieces, box).suggestion == expected

    if expected is some(moved) and found is [:broken_rule(finding)] {
      if moved.distance < finding.limit - finding.actual { shorter += 1 }
    }
  }

  // The comparison would say little if each move were just what a violation falls short by.
  expect shorter > 0
}
