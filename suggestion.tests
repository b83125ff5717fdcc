// A shed that's too close to a boundary, and where it could go.

import ./geometry { Length, Rect, max_length }
import ./helpers { rect }
import ./plan { Plan }
import ./plot { Boundary, Direction, Height, Plot, Proposal }
import ./plotfit { check }
import ./report { Report, Suggestion }
import ./roof { Ridge, Roof }
import ./rules { District, Finding, Pitch, Rule, Slope }

const house = rect(0, 500, 700, 1500)
const erf_ground = [rect(700, 500, 1000, 1500), rect(0, 1500, 1000, 3000)]
const shed_ground = rect(0, 2400, 400, 2800)
const moved_ground = rect(100, 2400, 500, 2800)
const left_setback = Rule.setback(:left, 100)
const left_slope = Rule.slope(Slope { from: :left, base: 300, rise: 1, run: 1 })

fn plan_with(erf_rules: [Rule], overlays: [District] = []) -> Plan {
  wonen = District { name: "Wonen", rects: [house], rules: [:max_height(900)] }
  erf = District { name: "Erf", rects: erf_ground, rules: [:max_height(500)] + erf_rules }
  Plan.compile([wonen, erf], overlays)
}

fn overlay(name: Str, ground: Rect, rules: [Rule]) -> District {
  District { name, rects: [ground], rules }
}

fn shed(footprint: Rect = shed_ground, height: Height = 450) -> Proposal {
  Proposal { footprint, height }
}

fn roofed(ridge: Ridge) -> Proposal { Proposal { ..shed(), roof: Roof { ridge, rise: 180 } } }

fn ask(plan: Plan, box: Proposal = shed(), street: Direction = :south) -> Report {
  check(plan, Plot { bounds: rect(0, 0, 1000, 3000), street, buildings: [house] }, box)
}

// Asks about a flat box of 250, on a plot with these buildings.
fn ask_among(buildings: [Rect], plan: Plan, footprint: Rect = shed_ground) -> Report {
  check(
    plan,
    Plot { bounds: rect(0, 0, 1000, 3000), street: :south, buildings },
    shed(footprint, 250),
  )
}

fn flat(boundary: Boundary, distance: Length, footprint: Rect, tallest: Height) -> Suggestion {
  Suggestion { boundary, distance, footprint, roof: none, tallest }
}

fn broken_rules(report: Report) -> List<Rule> {
  report.violations.map(violation => {
    :broken_rule(finding) = violation else panic("the box is on zoned ground of its plot")
    finding.rule
  })
}

test "a shed that's too close keeps its violation and gets no height, but is told where to go" {
  rule = Rule.setback(:rear, 100)
  footprint = rect(300, 2560, 700, 2960)
  too_close = Finding { district: "Erf", rule, pieces: [footprint], limit: 100, actual: 40 }
  expect ask(plan_with([rule]), shed(footprint)) == Report {
    violations: [:broken_rule(too_close)],
    tallest: none,
    suggestion: flat(:rear, 60, rect(300, 2500, 700, 2900), 500),
  }
}

test "a slope is measured again at the new place" {
  report = ask(plan_with([left_setback, left_slope]))
  expect broken_rules(report) == [left_setback, left_slope]
  expect report.suggestion == flat(:left, 100, moved_ground, 400)
}

test "a roof moves with its shed, and is held to slopes and eaves limits there" {
  plan = plan_with([left_setback, left_slope, :max_eaves(280)])
  (ridge, moved_ridge, tallest) = each(
    (Ridge.north_south(200), Ridge.north_south(300), 460),
    (Ridge.east_west(2600), Ridge.east_west(2600), 400),
  )
  roof = Roof { ridge: moved_ridge, rise: 180 }
  expect ask(plan, roofed(ridge)).suggestion
    == Suggestion { boundary: :left, distance: 100, footprint: moved_ground, roof, tallest }
}

test "a shed that's also over a height limit and an eaves limit gets a suggestion" {
  report = ask(plan_with([left_setback, :max_eaves(280)]), shed(height: 600))
  expect broken_rules(report) == [:max_height(500), left_setback, :max_eaves(280)]
  expect report.suggestion == flat(:left, 100, moved_ground, 280)
}

test "a move may be 1 cm, and its direction goes by the street" {
  plan = plan_with([left_setback])
  expect ask(plan, shed(rect(99, 2400, 499, 2800))).suggestion == flat(:left, 1, moved_ground, 500)
  expect ask(plan, shed(rect(600, 2400, 1000, 2800)), :north).suggestion
    == flat(:left, 100, rect(500, 2400, 900, 2800), 500)
}

test "an overlay's height limit applies only if the moved shed is still in it" {
  dijk = rect(0, 2700, 1000, 3000)
  (setback, expected) = each(
    (200, flat(:rear, 100, rect(300, 2400, 700, 2800), 250)),
    (300, flat(:rear, 200, rect(300, 2300, 700, 2700), 500)),
  )
  plan = plan_with([], [overlay("Dijk", dijk, [:max_height(250), :setback(:rear, setback)])])
  expect ask(plan, shed(rect(300, 2500, 700, 2900), 240)).suggestion == expected
}

test "a shed moves only until it has left the overlay whose setback it breaks" {
  (dijk, rule) = (rect(0, 2900, 1000, 3000), Rule.setback(:rear, 500))
  plan = plan_with([], [overlay("Dijk", dijk, [rule])])
  box = shed(rect(300, 2610, 700, 2910), 250)
  moved = flat(:rear, 10, rect(300, 2600, 700, 2900), 500)
  pieces = [rect(300, 2900, 700, 2910)]
  too_close = Finding { district: "Dijk", rule, pieces, limit: 500, actual: 90 }
  expect ask(plan, box)
    == Report { violations: [:broken_rule(too_close)], tallest: none, suggestion: moved }
  expect ask(plan, Proposal { ..box, roof: Roof { ridge: :east_west(2760), rise: 100 } }).suggestion
    == Suggestion { ..moved, roof: Roof { ridge: :east_west(2750), rise: 100 } }
}

test "a shed moves on until the part that follows it into an overlay keeps the setback too" {
  (west, setback, footprint, expected) = each(
    (100, 200, rect(50, 2400, 450, 2800), flat(:left, 150, rect(200, 2400, 600, 2800), 500)),
    (200, 300, shed_ground, flat(:left, 300, rect(300, 2400, 700, 2800), 500)),
  )
  plan = plan_with([], [overlay("Pad", rect(west, 1500, 1000, 3000), [:setback(:left, setback)])])
  expect ask(plan, shed(footprint, 250)).suggestion == expected
}

test "a shed stops short of another setback from that boundary if it fits, or else passes it" {
  (west, east, setback, expected) = each(
    (500, 550, 600, some(flat(:left, 100, moved_ground, 500))),
    (450, 550, 600, some(flat(:left, 550, rect(550, 2400, 950, 2800), 500))),
    (450, 650, 700, none),
  )
  sloot = overlay("Sloot", rect(west, 1500, east, 3000), [:setback(:left, setback)])
  expect ask(plan_with([left_setback], [sloot]), shed(height: 250)).suggestion == expected
}

test "a shed that breaks no setback gets no suggestion" {
  expect ask(plan_with([left_setback]), shed(moved_ground, each(450, 600))).suggestion is none
}

test "a setback from a second boundary, or a cap, means no suggestion" {
  other = each(Rule.setback(:rear, 300), Rule.max_built_area(100_000))
  report = ask(plan_with([left_setback, other]))
  expect broken_rules(report) == [left_setback, other]
  expect report.suggestion is none
}

test "a shed is moved if an overlay has the same setback too, or if one zone repeats it" {
  pad = overlay("Pad", rect(0, 1500, 200, 3000), [left_setback])
  expect ask(plan_with([left_setback, left_setback])).suggestion
    == flat(:left, 100, moved_ground, 500)
  expect ask(plan_with([left_setback], [pad]), shed(height: 250)).suggestion
    == flat(:left, 100, moved_ground, 500)
}

test "an extension across two zones is moved to keep the setbacks of both" {
  (in_wonen, moved) = each((100, rect(100, 1300, 500, 1800)), (250, rect(250, 1300, 650, 1800)))
  wonen = overlay("Wonen", house, [:max_height(900), :setback(:left, in_wonen)])
  erf = District { name: "Erf", rects: erf_ground, rules: [:max_height(500), left_setback] }
  plan = Plan.compile([wonen, erf], [])
  report = ask_among([rect(0, 500, 700, 1300)], plan, rect(0, 1300, 400, 1800))
  expect broken_rules(report) == [:setback(:left, in_wonen), left_setback]
  expect report.suggestion == flat(:left, in_wonen, moved, 500)
}

test "any other violation means no suggestion, even if the move would mend it" {
  rule =
    each(Rule.max_built_area(0), Rule.max_coverage(0), Rule.max_pitch(Pitch { rise: 0, run: 1 }))
  plan = plan_with([left_setback], [overlay("Pad", rect(0, 1500, 100, 3000), [rule])])
  report = ask(plan, roofed(:north_south(200)))
  expect broken_rules(report) == [left_setback, rule]
  expect report.suggestion is none
}

test "a shed that starts on unzoned land gets no suggestion, even if the move would take it off" {
  report = ask(plan_with([:setback(:front, 600)]), shed(rect(700, 450, 1000, 850)))
  expect report.violations.size == 2 and report.violations[0] == :unzoned(15_000)
  expect report.suggestion is none
}

// In the rest, the shed breaks just one setback, but can't go to the new place.

fn expect_no_way_out(report: Report, setback: Rule) {
  expect broken_rules(report) == [setback]
  expect report.suggestion is none
}

test "a shed isn't sent onto the neighbor's land" {
  plan = plan_with([left_setback])
  expect ask(plan, shed(rect(0, 2400, 900, 2800))).suggestion
    == flat(:left, 100, rect(100, 2400, 1000, 2800), 500)
  expect_no_way_out(ask(plan, shed(rect(0, 2400, 901, 2800))), left_setback)
}

test "a shed isn't sent into the house" {
  setback = Rule.setback(:right, 300)
  expect_no_way_out(ask_among([house], plan_with([setback]), rect(800, 800, 1000, 1200)), setback)
}

test "a shed may be sent against a garage, but not onto 1 cm² of it" {
  plan = plan_with([left_setback])
  expect ask_among([house, rect(500, 2400, 1000, 3000)], plan).suggestion
    == flat(:left, 100, moved_ground, 500)
  garage = each(rect(400, 2400, 1000, 3000), rect(499, 2799, 1000, 3000))
  expect_no_way_out(ask_among([house, garage], plan), left_setback)
}

test "an extension may be sent along the house's wall, but not if it overlaps the house" {
  plan = plan_with([left_setback])
  expect ask_among([house], plan, rect(0, 1500, 400, 1800)).suggestion
    == flat(:left, 100, rect(100, 1500, 500, 1800), 500)
  expect_no_way_out(ask_among([house], plan, rect(0, 1480, 400, 1800)), left_setback)
}

test "a shed isn't sent onto unzoned land" {
  setback = Rule.setback(:rear, 2101)
  expect_no_way_out(ask(plan_with([setback]), shed(rect(700, 600, 1000, 1000))), setback)
}

test "a shed isn't sent into the opposite setback" {
  plan = plan_with([left_setback, :setback(:right, 501)])
  expect_no_way_out(ask(plan), left_setback)
}

test "a shed isn't sent into an overlay whose cap, pitch limit or setback it would break" {
  rule = each(
    Rule.max_built_area(399),
    Rule.max_coverage(0),
    Rule.max_pitch(Pitch { rise: 1, run: 2 }),
    Rule.setback(:rear, 201),
  )
  plan = plan_with([left_setback], [overlay("Bomen", rect(499, 1500, 1000, 3000), [rule])])
  expect_no_way_out(ask(plan, roofed(:north_south(200))), left_setback)
}

test "a story isn't sent off its house" {
  wonen = overlay("Wonen", house, [:max_height(900), left_setback])
  erf = District { name: "Erf", rects: erf_ground, rules: [:max_height(500)] }
  expect_no_way_out(ask(Plan.compile([wonen, erf], []), shed(house, 800)), left_setback)
}

test "a story isn't sent off an old shed to a clear place, but a box with any new ground is" {
  setback = Rule.setback(:left, 300)
  plan = plan_with([setback])
  old_shed = rect(0, 2400, 200, 2600)
  (west_half, east_half) = (Rect { ..old_shed, east: 100 }, Rect { ..old_shed, west: 100 })
  buildings: List<Rect> = each([house, old_shed], [house, west_half, east_half])
  expect ask_among(buildings, plan, rect(0, 2400, 200, 2601)).suggestion
    == flat(:left, 300, rect(300, 2400, 500, 2601), 500)
  expect_no_way_out(ask_among(buildings, plan, old_shed), setback)
}

test "a story isn't sent off its house, onto new ground that's over a cap" {
  wonen =
    overlay("Wonen", rect(0, 0, 1000, 3000), [:max_height(900), :max_built_area(0), left_setback])
  expect_no_way_out(ask(Plan.compile([wonen], []), shed(house)), left_setback)
}

test "a shed isn't sent where its roof leaves no room for a wall" {
  box = roofed(:east_west(2600))
  trees = rect(499, 1500, 1000, 3000)
  roomy = plan_with([left_setback], [overlay("Bomen", trees, [:max_height(181)])])
  expect ask(roomy, box).suggestion?.tallest == 181
  low = plan_with([left_setback], [overlay("Bomen", trees, [:max_height(180)])])
  expect_no_way_out(ask(low, box), left_setback)
}

test "the longest move works, and a shed isn't sent off the map" {
  setback = Rule.setback(:left, max_length)
  map = rect(-max_length, 0, max_length, 400)
  plan = Plan.compile([overlay("all", map, [:max_height(500), setback])], [])
  box = shed(rect(-max_length, 0, 0, 400))
  expect check(plan, Plot { bounds: map, street: :south, buildings: [] }, box).suggestion
    == flat(:left, max_length, rect(0, 0, max_length, 400), 500)

  east_half = Plot { bounds: Rect { ..map, west: 0 }, street: :south, buildings: [] }
  expect_no_way_out(check(plan, east_half, shed(rect(0, 0, 1, 400))), setback)
}
