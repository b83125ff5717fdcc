// Each kind of rule on a box with a flat top, where the zones reach past the plot.

import ./fixtures {
  ask, broken, flat, garden, garden_ground, home, never_passes, overlay, passes_up_to, plot_with,
  street_plan, zone,
}
import ./geometry { Rect, max_length }
import ./helpers { rect }
import ./report { Suggestion }
import ./rules { Rule, Slope }

test "a box may be as tall as the limit, and no taller" {
  shed = rect(100, 2000, 400, 2200)
  plan = street_plan(garden(300))
  expect ask(plan, flat(shed, each(1, 300))) == passes_up_to(300)
  expect ask(plan, flat(shed, 301))
    == Report { violations: [broken("garden", :max_height(300), [shed], 300, 301)], tallest: 300 }
}

test "a box that ends on a zone's edge isn't in it, but one centimeter more is" {
  plan = street_plan(garden(300))
  expect ask(plan, flat(rect(0, 1000, 500, 1500), 900)) == passes_up_to(900)

  report = ask(plan, flat(rect(0, 1000, 500, 1501), 900))
  expect report.violations
    == [broken("garden", :max_height(300), [rect(0, 1500, 500, 1501)], 300, 900)]
  expect report.tallest == 300
}

test "an overlay can lower a zone's limit, but not raise it" {
  limit = each(250, 600)
  view = overlay("view", [garden_ground], [:max_height(limit)])
  expect ask(street_plan(garden(300), [view]), flat(rect(0, 2000, 100, 2100), 200))
    == passes_up_to(min(limit, 300))
}

test "a rule that a zone gives twice is reported once, and again for an overlay that has it" {
  shed = rect(0, 2000, 100, 2100)
  view = overlay("view", [garden_ground], [:max_height(300)])
  plan = street_plan(garden(300, [:max_height(250), :max_height(300)]), [view])
  expect ask(plan, flat(shed, 301)).violations == [
    broken("garden", :max_height(300), [shed], 300, 301),
    broken("garden", :max_height(250), [shed], 250, 301),
    broken("view", :max_height(300), [shed], 300, 301),
  ]
}

test "no height is reported where nothing may be built" {
  shed = rect(0, 2000, 100, 2100)
  expect ask(street_plan(garden(300, [:max_height(0)])), flat(shed, 1))
    == never_passes(broken("garden", :max_height(0), [shed], 0, 1))
}

test "a box has to be on the plot" {
  plan = street_plan(garden(300))
  expect ask(plan, flat(rect(-1, 2000, 100, 2100), 200)) == never_passes(:off_plot(100))
  expect ask(plan, flat(rect(1000, 2000, 1100, 2100), 999)) == never_passes(:off_plot(10_000))
}

test "an overlay doesn't make up for a missing zone" {
  deep_plot = Plot { ..home, bounds: rect(0, 0, 1000, 4000) }
  view = overlay("view", [deep_plot.bounds], [:max_height(300)])
  expect ask(street_plan(garden(300), [view]), flat(rect(0, 2900, 100, 3002), 200), deep_plot)
    == never_passes(:unzoned(200))
}

test "a box may stand on the setback line, and no height helps one that's over it" {
  rule = Rule.setback(:rear, 100)
  plan = street_plan(garden(300, [rule]))
  expect ask(plan, flat(rect(0, 2700, 300, 2900), 250)) == passes_up_to(300)

  shed = rect(0, 2700, 300, 2901)
  footprint = rect(0, 2699, 300, 2900)
  suggestion = Suggestion { boundary: :rear, distance: 1, footprint, roof: none, tallest: 300 }
  expect ask(plan, flat(shed, 250))
    == Report { violations: [broken("garden", rule, [shed], 100, 99)], tallest: none, suggestion }
}

test "a setback is measured to the part that's in its zone" {
  // The box starts at the street, but its part in the garden is 15 m back.
  expect ask(street_plan(garden(300, [:setback(:front, 1500)])), flat(rect(0, 0, 300, 2000), 250))
    == passes_up_to(300)

  rule = Rule.setback(:front, 1501)
  expect ask(street_plan(garden(300, [rule])), flat(rect(0, 0, 300, 2000), 250)).violations
    == [broken("garden", rule, [rect(0, 1500, 300, 2000)], 1501, 1500)]
}

test "a slope limits a box at the side nearest its boundary, rounded down" {
  rule = Rule.slope(Slope { from: :right, base: 200, rise: 2, run: 3 })
  shed = rect(500, 2000, 900, 2200)
  plan = street_plan(garden(300, [rule]))
  expect ask(plan, flat(shed, 266)) == passes_up_to(266)
  expect ask(plan, flat(shed, 267))
    == Report { violations: [broken("garden", rule, [shed], 266, 267)], tallest: 266 }
}

test "a slope is measured to the part that's in its overlay" {
  rule = Rule.slope(Slope { from: :left, base: 0, rise: 1, run: 1 })
  sun = overlay("sun", [rect(250, 0, 1000, 3000)], [rule])
  plan = street_plan(garden(300), [sun])
  expect ask(plan, flat(rect(0, 0, 500, 500), 100)) == passes_up_to(250)
  expect ask(plan, flat(rect(0, 0, 500, 500), 251)).violations
    == [broken("sun", rule, [rect(250, 0, 500, 500)], 250, 251)]
}

test "a slope that starts at the ground allows nothing on its boundary" {
  rule = Rule.slope(Slope { from: :left, base: 0, rise: 1, run: 1 })
  expect ask(street_plan(garden(300, [rule])), flat(rect(0, 2000, 300, 2200), 1)).tallest is none
}

test "a cap counts ground under old and new buildings once, to the square centimeter" {
  plot = plot_with([rect(0, 2000, 300, 2200), rect(200, 2000, 400, 2200)])
  shed = rect(399, 2199, 500, 2300)
  built = 400 * 200 + 101 * 101 - 1
  expect ask(street_plan(garden(300, [:max_built_area(built)])), flat(shed, 250), plot)
    == passes_up_to(300)

  rule = Rule.max_built_area(built - 1)
  expect ask(street_plan(garden(300, [rule])), flat(shed, 250), plot)
    == never_passes(broken("garden", rule, [shed], built - 1, built))
}

test "a cap only counts what's on the plot and in its zone" {
  plot = plot_with([rect(0, 500, 1000, 1510), rect(990, 2000, 1500, 2100)])
  rule = Rule.max_built_area(0)
  expect ask(street_plan(garden(300, [rule])), flat(rect(0, 1400, 100, 1600), 250), plot).violations
    == [broken("garden", rule, [rect(0, 1500, 100, 1600)], 0, 10_000 + 1000 + 9000)]
}

test "a percentage is of the plot's ground in the zone, rounded down" {
  plot = Plot { ..home, bounds: rect(0, 0, 199, 1501) }
  rule = Rule.max_coverage(50)
  plan = street_plan(garden(300, [rule]))
  expect ask(plan, flat(rect(0, 1000, 99, 1501), 250), plot) == passes_up_to(300)
  expect ask(plan, flat(rect(0, 1000, 100, 1501), 250), plot).violations
    == [broken("garden", rule, [rect(0, 1500, 100, 1501)], 99, 100)]
}

test "a zone that's already over its cap stops a box on new ground in it, and no other" {
  plan = street_plan(garden(300, [:max_coverage(10)]))
  plot = plot_with([Rect { ..garden_ground, north: 2100 }])
  expect ask(plan, flat(rect(0, 2000, 100, 2101), 250), plot).tallest is none
  expect ask(plan, flat(rect(0, 2000, 100, 2100), 250), plot) == passes_up_to(300)
  expect ask(plan, flat(rect(0, 1000, 100, 1500), 250), plot) == passes_up_to(900)
}

test "a box that's wrong in every way is told each, in order, with its own part and numbers" {
  plot = Plot { ..home, bounds: rect(0, 0, 1000, 4000) }
  setback = Rule.setback(:right, 50)
  dike = overlay("dike", [rect(950, 0, 5000, 5000)], [:max_height(200)])
  (in_house, in_garden) = (rect(900, 1400, 1000, 1500), rect(900, 1500, 1000, 3000))
  plan = street_plan(garden(300, [setback]), [dike])
  expect ask(plan, flat(rect(900, 1400, 1010, 3001), 901), plot).violations == [
    :off_plot(10 * 1601),
    :unzoned(100),
    broken("house", :max_height(900), [in_house], 900, 901),
    broken("garden", :max_height(300), [in_garden], 300, 901),
    broken("garden", setback, [in_garden], 50, 0),
    broken("dike", :max_height(200), [rect(950, 1400, 1000, 3001)], 200, 901),
  ]
}

test "the largest numbers don't overflow" {
  map = rect(-max_length, -max_length, max_length, max_length)
  steepest = Slope { from: :front, base: max_length, rise: max_length, run: 1 }
  rules: List<Rule> = [:slope(steepest), :max_coverage(100)]
  plan = Plan.compile([zone("all", [map], max_length, rules)], [])
  plot = Plot { bounds: map, street: :south, buildings: [map] }
  expect ask(plan, flat(Rect { ..map, south: max_length - 1 }, max_length), plot)
    == passes_up_to(max_length)
}
