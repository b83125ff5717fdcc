// A shed that's too close to a boundary, and where it could go.

import ./fixtures {
  ask, broken, erf, flat, home, house, overlay, passes_up_to, plot_with, shed_ground, wonen,
  yard_plan, zone,
}
import ./geometry { max_length }
import ./helpers { rect }
import ./plot { Direction, Height }
import ./report { Report }
import ./roof { Ridge }
import ./rules { Pitch, Rule, Slope }

const left_setback = Rule.setback(:left, 100)
const left_slope = Rule.slope(Slope { from: :left, base: 300, rise: 1, run: 1 })

// Where the shed first keeps `left_setback`.
const moved_ground = rect(100, 2400, 500, 2800)

fn roofed_shed(ridge: Ridge) -> Proposal {
  Proposal { footprint: shed_ground, height: 450, roof: Roof { ridge, rise: 180 } }
}

fn flat_move(boundary: Boundary, distance: Length, footprint: Rect, tallest: Height) -> Suggestion {
  Suggestion { boundary, distance, footprint, roof: none, tallest }
}

fn broken_rules(report: Report) -> List<Rule> {
  report.violations.map(violation => {
    :broken_rule(finding) = violation else panic("the box is on zoned ground of its plot")
    finding.rule
  })
}

// The box breaks just this setback, and still gets no suggestion.
fn expect_not_moved(report: Report, setback: Rule) {
  expect broken_rules(report) == [setback]
  expect report.suggestion is none
}

// --- Where a box is moved, and how tall it may be there ---

test "a shed that's too close keeps its violation and gets no height, but is told where to go" {
  rule = Rule.setback(:rear, 100)
  footprint = rect(300, 2560, 700, 2960)
  too_close = broken("Erf", rule, [footprint], 100, 40)
  expect ask(yard_plan(erf(500, [rule])), flat(footprint, 450)) == Report {
    violations: [too_close],
    tallest: none,
    suggestion: flat_move(:rear, 60, rect(300, 2500, 700, 2900), 500),
  }
}

test "a slope is measured again at the new place" {
  report = ask(yard_plan(erf(500, [left_setback, left_slope])), flat(shed_ground, 450))
  expect broken_rules(report) == [left_setback, left_slope]
  expect report.suggestion == flat_move(:left, 100, moved_ground, 400)
}

test "a roof moves with its shed, and is held to slopes and eaves limits there" {
  plan = yard_plan(erf(500, [left_setback, left_slope, :max_eaves(280)]))
  (ridge, moved_ridge, tallest) = each(
    (Ridge.north_south(200), Ridge.north_south(300), 460),
    (Ridge.east_west(2600), Ridge.east_west(2600), 400),
  )
  roof = Roof { ridge: moved_ridge, rise: 180 }
  expect ask(plan, roofed_shed(ridge)).suggestion
    == Suggestion { boundary: :left, distance: 100, footprint: moved_ground, roof, tallest }
}

test "a shed that's also over a height limit and an eaves limit gets a suggestion" {
  report = ask(yard_plan(erf(500, [left_setback, :max_eaves(280)])), flat(shed_ground, 600))
  expect broken_rules(report) == [:max_height(500), left_setback, :max_eaves(280)]
  expect report.suggestion == flat_move(:left, 100, moved_ground, 280)
}

test "a move may be 1 cm, and its direction goes by the street" {
  plan = yard_plan(erf(500, [left_setback]))
  expect ask(plan, flat(rect(99, 2400, 499, 2800), 450)).suggestion
    == flat_move(:left, 1, moved_ground, 500)
  facing_north = Plot { ..home, street: :north }
  expect ask(plan, flat(rect(600, 2400, 1000, 2800), 450), facing_north).suggestion
    == flat_move(:left, 100, rect(500, 2400, 900, 2800), 500)
}

test "a plot has one front, so a front setback only holds along the street that's given" {
  rule = Rule.setback(:front, 300)
  plan = yard_plan(erf(500, [rule]))
  shed = flat(shed_ground, 250)
  expect ask(plan, shed) == passes_up_to(500)
  expect ask(plan, shed, Plot { ..home, street: :west }) == Report {
    violations: [broken("Erf", rule, [shed_ground], 300, 0)],
    tallest: none,
    suggestion: flat_move(:front, 300, rect(300, 2400, 700, 2800), 500),
  }
}

test "a shed that breaks two of a zone's setbacks is told of both, and moved past the wider" {
  wider = Rule.setback(:left, 250)
  report = ask(yard_plan(erf(500, [left_setback, wider])), flat(shed_ground, 250))
  expect broken_rules(report) == [left_setback, wider]
  expect report.suggestion == flat_move(:left, 250, rect(250, 2400, 650, 2800), 500)
}

test "an overlay's height limit applies only if the moved shed is still in it" {
  (setback, expected) = each(
    (200, flat_move(:rear, 100, rect(300, 2400, 700, 2800), 250)),
    (300, flat_move(:rear, 200, rect(300, 2300, 700, 2700), 500)),
  )
  dijk = overlay("Dijk", [rect(0, 2700, 1000, 3000)], [:max_height(250), :setback(:rear, setback)])
  plan = yard_plan(erf(500), [dijk])
  expect ask(plan, flat(rect(300, 2500, 700, 2900), 240)).suggestion == expected
}

test "a shed moves only until it has left the overlay whose setback it breaks" {
  (dijk, rule) = (rect(0, 2900, 1000, 3000), Rule.setback(:rear, 500))
  plan = yard_plan(erf(500), [overlay("Dijk", [dijk], [rule])])
  box = flat(rect(300, 2610, 700, 2910), 250)
  moved = flat_move(:rear, 10, rect(300, 2600, 700, 2900), 500)
  too_close = broken("Dijk", rule, [rect(300, 2900, 700, 2910)], 500, 90)
  expect ask(plan, box) == Report { violations: [too_close], tallest: none, suggestion: moved }
  expect ask(plan, Proposal { ..box, roof: Roof { ridge: :east_west(2760), rise: 100 } }).suggestion
    == Suggestion { ..moved, roof: Roof { ridge: :east_west(2750), rise: 100 } }
}

test "a shed moves on until the part that follows it into an overlay keeps the setback too" {
  (west, setback, footprint, expected) = each(
    (100, 200, rect(50, 2400, 450, 2800), flat_move(:left, 150, rect(200, 2400, 600, 2800), 500)),
    (200, 300, shed_ground, flat_move(:left, 300, rect(300, 2400, 700, 2800), 500)),
  )
  pad = overlay("Pad", [rect(west, 1500, 1000, 3000)], [:setback(:left, setback)])
  plan = yard_plan(erf(500), [pad])
  expect ask(plan, flat(footprint, 250)).suggestion == expected
}

test "a shed stops short of another setback from that boundary if it fits, or else passes it" {
  (west, east, setback, expected) = each(
    (500, 550, 600, some(flat_move(:left, 100, moved_ground, 500))),
    (450, 550, 600, some(flat_move(:left, 550, rect(550, 2400, 950, 2800), 500))),
    (450, 650, 700, none),
  )
  sloot = overlay("Sloot", [rect(west, 1500, east, 3000)], [:setback(:left, setback)])
  plan = yard_plan(erf(500, [left_setback]), [sloot])
  expect ask(plan, flat(shed_ground, 250)).suggestion == expected
}

test "a shed is moved if an overlay has the same setback too, or if one zone repeats it" {
  pad = overlay("Pad", [rect(0, 1500, 200, 3000)], [left_setback])
  expect ask(yard_plan(erf(500, [left_setback, left_setback])), flat(shed_ground, 450)).suggestion
    == flat_move(:left, 100, moved_ground, 500)
  expect ask(yard_plan(erf(500, [left_setback]), [pad]), flat(shed_ground, 250)).suggestion
    == flat_move(:left, 100, moved_ground, 500)
}

test "an extension across two zones is moved to keep the setbacks of both" {
  (in_wonen, moved) = each((100, rect(100, 1300, 500, 1800)), (250, rect(250, 1300, 650, 1800)))
  plan = Plan.compile([wonen([:setback(:left, in_wonen)]), erf(500, [left_setback])], [])
  report = ask(plan, flat(rect(0, 1300, 400, 1800), 250), plot_with([rect(0, 500, 700, 1300)]))
  expect broken_rules(report) == [:setback(:left, in_wonen), left_setback]
  expect report.suggestion == flat_move(:left, in_wonen, moved, 500)
}

// --- Violations that don't call for a move ---

test "a shed that breaks no setback gets no suggestion" {
  plan = yard_plan(erf(500, [left_setback]))
  expect ask(plan, flat(moved_ground, each(450, 600))).suggestion is none
}

test "a setback from a second boundary, or a cap, means no suggestion" {
  other = each(Rule.setback(:rear, 300), Rule.max_built_area(100_000))
  report = ask(yard_plan(erf(500, [left_setback, other])), flat(shed_ground, 450))
  expect broken_rules(report) == [left_setback, other]
  expect report.suggestion is none
}

test "any other violation means no suggestion, even if the move would mend it" {
  rule =
    each(Rule.max_built_area(0), Rule.max_coverage(0), Rule.max_pitch(Pitch { rise: 0, run: 1 }))
  plan = yard_plan(erf(500, [left_setback]), [overlay("Pad", [rect(0, 1500, 100, 3000)], [rule])])
  report = ask(plan, roofed_shed(:north_south(200)))
  expect broken_rules(report) == [left_setback, rule]
  expect report.suggestion is none
}

test "a shed that starts on unzoned land gets no suggestion, even if the move would take it off" {
  report = ask(yard_plan(erf(500, [:setback(:front, 600)])), flat(rect(700, 450, 1000, 850), 450))
  expect report.violations.size == 2 and report.violations[0] == :unzoned(15_000)
  expect report.suggestion is none
}

test "a shed that starts off the plot gets no suggestion, even if one move would mend it all" {
  plan = yard_plan(erf(500, [left_setback]))
  too_close = broken("Erf", left_setback, [rect(0, 2400, 350, 2800)], 100, 0)
  expect ask(plan, flat(rect(-50, 2400, 350, 2800), 250))
    == Report { violations: [:off_plot(20_000), too_close], tallest: none }
  expect ask(plan, flat(moved_ground, 250)) == passes_up_to(500)
}

// --- New places where the box can't go ---

test "a shed isn't sent onto the neighbor's land" {
  plan = yard_plan(erf(500, [left_setback]))
  expect ask(plan, flat(rect(0, 2400, 900, 2800), 450)).suggestion
    == flat_move(:left, 100, rect(100, 2400, 1000, 2800), 500)
  expect_not_moved(ask(plan, flat(rect(0, 2400, 901, 2800), 450)), left_setback)
}

test "a shed isn't sent into the house" {
  setback = Rule.setback(:right, 300)
  plan = yard_plan(erf(500, [setback]))
  expect_not_moved(ask(plan, flat(rect(800, 800, 1000, 1200), 250)), setback)
}

test "a shed may be sent against a garage, but not onto 1 cm² of it" {
  plan = yard_plan(erf(500, [left_setback]))
  shed = flat(shed_ground, 250)
  expect ask(plan, shed, plot_with([house, rect(500, 2400, 1000, 3000)])).suggestion
    == flat_move(:left, 100, moved_ground, 500)
  garage = each(rect(400, 2400, 1000, 3000), rect(499, 2799, 1000, 3000))
  expect_not_moved(ask(plan, shed, plot_with([house, garage])), left_setback)
}

test "an extension may be sent along the house's wall, but not if it overlaps the house" {
  plan = yard_plan(erf(500, [left_setback]))
  expect ask(plan, flat(rect(0, 1500, 400, 1800), 250)).suggestion
    == flat_move(:left, 100, rect(100, 1500, 500, 1800), 500)
  expect_not_moved(ask(plan, flat(rect(0, 1480, 400, 1800), 250)), left_setback)
}

test "a shed isn't sent onto unzoned land" {
  setback = Rule.setback(:rear, 2101)
  plan = yard_plan(erf(500, [setback]))
  expect_not_moved(ask(plan, flat(rect(700, 600, 1000, 1000), 450)), setback)
}

test "a shed isn't sent into the opposite setback" {
  plan = yard_plan(erf(500, [left_setback, :setback(:right, 501)]))
  expect_not_moved(ask(plan, flat(shed_ground, 450)), left_setback)
}

test "a shed isn't sent into an overlay whose cap, pitch limit or setback it would break" {
  rule = each(
    Rule.max_built_area(399),
    Rule.max_coverage(0),
    Rule.max_pitch(Pitch { rise: 1, run: 2 }),
    Rule.setback(:rear, 201),
  )
  bomen = overlay("Bomen", [rect(499, 1500, 1000, 3000)], [rule])
  plan = yard_plan(erf(500, [left_setback]), [bomen])
  expect_not_moved(ask(plan, roofed_shed(:north_south(200))), left_setback)
}

test "a shed that replaces an old one is sent off it only if both fit under the cap" {
  // Where it is, it covers the old shed, so 16 m² is built on. At the new place, 20 m² would be.
  plot = plot_with([house, Rect { ..shed_ground, east: 100 }])
  roomy = yard_plan(erf(500, [left_setback, :max_built_area(200_000)]))
  expect ask(roomy, flat(shed_ground, 250), plot).suggestion
    == flat_move(:left, 100, moved_ground, 500)
  tight = yard_plan(erf(500, [left_setback, :max_built_area(199_999)]))
  expect_not_moved(ask(tight, flat(shed_ground, 250), plot), left_setback)
}

test "a shed isn't sent where its roof leaves no room for a wall" {
  box = roofed_shed(:east_west(2600))
  trees = rect(499, 1500, 1000, 3000)
  roomy = yard_plan(erf(500, [left_setback]), [overlay("Bomen", [trees], [:max_height(181)])])
  expect ask(roomy, box).suggestion?.tallest == 181
  low = yard_plan(erf(500, [left_setback]), [overlay("Bomen", [trees], [:max_height(180)])])
  expect_not_moved(ask(low, box), left_setback)
}

test "the longest move works, and a shed isn't sent off the map" {
  setback = Rule.setback(:left, max_length)
  map = rect(-max_length, 0, max_length, 400)
  plan = Plan.compile([zone("all", [map], 500, [setback])], [])
  box = flat(rect(-max_length, 0, 0, 400), 450)
  expect ask(plan, box, Plot { bounds: map, street: :south, buildings: [] }).suggestion
    == flat_move(:left, max_length, rect(0, 0, max_length, 400), 500)

  east_half = Plot { bounds: Rect { ..map, west: 0 }, street: :south, buildings: [] }
  expect_not_moved(ask(plan, flat(rect(0, 0, 1, 400), 450), east_half), setback)
}

// --- Stories, which aren't moved even if the new place is clear ---

test "a story isn't sent off its house" {
  plan = Plan.compile([wonen([left_setback]), erf(500)], [])
  expect_not_moved(ask(plan, flat(house, 800)), left_setback)
}

test "a story on a house that's over its cap is told only of its setback, and isn't moved" {
  plan = Plan.compile([zone("Wonen", [home.bounds], 900, [:max_built_area(0), left_setback])], [])
  expect_not_moved(ask(plan, flat(house, 450)), left_setback)
}

test "a story isn't sent off an old shed to a clear place, but a box with any new ground is" {
  setback = Rule.setback(:left, 300)
  plan = yard_plan(erf(500, [setback]))
  old_shed = rect(0, 2400, 200, 2600)
  (west_half, east_half) = (Rect { ..old_shed, east: 100 }, Rect { ..old_shed, west: 100 })
  buildings: List<Rect> = each([house, old_shed], [house, west_half, east_half])
  expect ask(plan, flat(rect(0, 2400, 200, 2601), 250), plot_with(buildings)).suggestion
    == flat_move(:left, 300, rect(300, 2400, 500, 2601), 500)
  expect_not_moved(ask(plan, flat(old_shed, 250), plot_with(buildings)), setback)
}

// --- The move itself ---

test "a box that's moved away from a boundary is just that much farther from it" {
  plot = Plot { bounds: rect(-10, -10, 10, 10), street: each(Direction.all), buildings: [] }
  boundary = each(Boundary.all)
  box = Proposal { footprint: rect(-2, -3, 4, 5), height: 9 }
  moved = move_away(plot, boundary, box, 3) else panic("it's still on the map")
  expect plot.distance(boundary, moved.footprint) == plot.distance(boundary, box.footprint) + 3
  expect [rect(1, -3, 7, 5), rect(-5, -3, 1, 5), rect(-2, 0, 4, 8), rect(-2, -6, 4, 2)].has(
    moved.footprint
  )
}

test "a ridge moves with its box, unless the box moves along it" {
  plot = Plot { bounds: rect(-10, -10, 10, 10), street: :south, buildings: [] }
  (boundary, footprint, ridge, moved_ridge) = each(
    (Boundary.left, rect(3, 0, 7, 4), Ridge.north_south(1), Ridge.north_south(4)),
    (Boundary.left, rect(3, 0, 7, 4), Ridge.east_west(1), Ridge.east_west(1)),
    (Boundary.rear, rect(0, -3, 4, 1), Ridge.north_south(1), Ridge.north_south(1)),
    (Boundary.rear, rect(0, -3, 4, 1), Ridge.east_west(1), Ridge.east_west(-2)),
  )
  box = Proposal { footprint: rect(0, 0, 4, 4), height: 9, roof: Roof { ridge, rise: 2 } }
  expect move_away(plot, boundary, box, 3)
    == Proposal { footprint, height: 9, roof: Roof { ridge: moved_ridge, rise: 2 } }
}

test "a box can be moved to the edge of the map, and no farther" {
  plot = Plot { bounds: rect(-10, -10, 10, 10), street: :south, buildings: [] }
  box = Proposal { footprint: rect(-1, -1, 1, 1), height: 9 }
  boundary = each(Boundary.all)
  expect move_away(plot, boundary, box, max_length - 1) is not none
  expect move_away(plot, boundary, box, max_length) is none
}
