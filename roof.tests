// How a pitched roof is held to height limits, slopes, eaves limits and pitch limits.

import ./fixtures {
  ask, broken, erf, flat, house, never_passes, overlay, passes_up_to, shed_ground, wonen, wording,
  yard_plan, zone,
}
import ./helpers { rect }
import ./plan { Plan }
import ./plot { Height, Plot, Proposal }
import ./report { Report }
import ./rules { District, Pitch, Rule, Slope }

// Most tests ask about a barn in the rear left corner of the plot.
const barn_ground = rect(0, 2400, 400, 3000)

fn barn(height: Height = 450, ridge: Ridge = :north_south(200), rise: Rise = 180) -> Proposal {
  Proposal { footprint: barn_ground, height, roof: Roof { ridge, rise } }
}

fn pitch(rise: Length, run: Length) -> Rule { :max_pitch(Pitch { rise, run }) }

test "the tallest height has to leave 1 cm of wall" {
  plan = yard_plan(erf(300))
  too_tall = broken("Erf", :max_height(300), [barn_ground], 300, 450)
  expect ask(plan, barn(rise: 299)) == Report { violations: [too_tall], tallest: 300 }
  expect ask(plan, barn(300, rise: 299)) == passes_up_to(300)
  expect ask(plan, barn(rise: 300)) == never_passes(too_tall)
}

test "a lean-to is held to a zone's limit where it enters that zone, rounded up" {
  plan = yard_plan(erf(300))
  roof = Roof { ridge: :east_west(1300), rise: 101 }
  lean_to = Proposal { footprint: rect(0, 1300, 700, 1800), height: 400, roof }
  report = ask(plan, lean_to)
  too_tall = broken("Erf", :max_height(300), [rect(0, 1500, 700, 1800)], 300, 360)
  expect report == Report { violations: [too_tall], tallest: 340 }
  expect wording(report) == ["Erf: 3.60 m tall, but the limit is 3.00 m"]

  // At 341 it enters at 300.6.
  expect ask(plan, Proposal { ..lean_to, height: 340 }).violations == []
  expect wording(ask(plan, Proposal { ..lean_to, height: 341 }))
    == ["Erf: 3.01 m tall, but the limit is 3.00 m"]
}

test "the highest of an overlay's pieces decides, and the ridge between them doesn't" {
  rects = [rect(0, 2400, 50, 3000), rect(300, 2400, 400, 3000)]
  plan = yard_plan(erf(500), [overlay("Zicht", rects, [:max_height(300)])])
  expect ask(plan, barn())
    == Report { violations: [broken("Zicht", :max_height(300), rects, 300, 360)], tallest: 390 }

  // The roof may touch the limit.
  expect ask(plan, barn(390)).violations == []
}

test "ground that's off the plot shapes the roof, but isn't held to a limit" {
  roof = Roof { ridge: :north_south(1200), rise: 200 }
  lean_to = Proposal { footprint: rect(800, 2400, 1200, 3000), height: 450, roof }
  too_tall = broken("Erf", :max_height(300), [rect(800, 2400, 1000, 3000)], 300, 350)
  expect ask(yard_plan(erf(300)), lean_to)
    == Report { violations: [:off_plot(120_000), too_tall], tallest: none }
}

test "a roof that falls toward a boundary fits under a slope that a gable or a flat top breaks" {
  slope = Rule.slope(Slope { from: :left, base: 300, rise: 1, run: 1 })
  plan = yard_plan(erf(500, [slope]))
  expect ask(plan, barn()) == passes_up_to(480)

  report = ask(plan, each(barn(ridge: :east_west(2700)), flat(barn_ground, 450)))
  expect report
    == Report { violations: [broken("Erf", slope, [barn_ground], 300, 450)], tallest: 300 }
  expect wording(report) == ["Erf: 4.50 m tall, but the slope from the left boundary allows 3.00 m"]
}

test "a ridge may break a slope that the eaves are under" {
  slope = Rule.slope(Slope { from: :left, base: 300, rise: 1, run: 3 })
  expect ask(yard_plan(erf(500, [slope])), barn())
    == Report { violations: [broken("Erf", slope, [barn_ground], 366, 450)], tallest: 366 }
}

test "where the eaves break a slope, the limit shows how far the box has to come down" {
  slope = Rule.slope(Slope { from: :left, base: 250, rise: 2, run: 1 })
  expect ask(yard_plan(erf(500, [slope])), barn())
    == Report { violations: [broken("Erf", slope, [barn_ground], 430, 450)], tallest: 430 }
}

test "neither the roof nor the slope is rounded before they're compared" {
  // At x 1 the slope is 200.9 high, and the roof is 179.1 below its ridge.
  slope = Rule.slope(Slope { from: :left, base: 199, rise: 19, run: 10 })
  plan = yard_plan(erf(500), [overlay("Zon", [rect(1, 2400, 400, 3000)], [slope])])
  expect ask(plan, barn(380)) == passes_up_to(380)
}

test "the largest roof under the steepest slope and pitch doesn't overflow" {
  map = rect(-max_length, -max_length, max_length, max_length)
  corner = Rect { ..map, west: max_length - 1 }
  slope = Slope { from: :left, base: max_length, rise: max_length, run: each(1, max_length) }
  rules: List<Rule> = [:slope(slope), pitch(max_length, slope.run)]
  all = zone("all", [map], max_length, rules)
  plan = Plan.compile([all], [overlay("edge", [corner], [:slope(slope)])])
  roof = Roof { ridge: :north_south(each(-max_length, max_length)), rise: max_length - 1 }
  box = Proposal { footprint: map, height: max_length, roof }
  expect ask(plan, box, Plot { bounds: map, street: :south, buildings: [] })
    == passes_up_to(max_length)
}

test "an eaves limit is held against the walls, which for a flat top are the whole box" {
  rule = Rule.max_eaves(300)
  plan = yard_plan(erf(500, [rule]))
  report = ask(plan, barn(480, rise: 160))
  expect report
    == Report { violations: [broken("Erf", rule, [barn_ground], 300, 320)], tallest: 460 }
  expect wording(report) == ["Erf: eaves at 3.20 m, but the limit is 3.00 m"]
  expect ask(plan, barn(460, rise: 160)).violations == []
  expect ask(plan, flat(barn_ground, 480))
    == Report { violations: [broken("Erf", rule, [barn_ground], 300, 480)], tallest: 300 }
}

test "an eaves limit is held against a lean-to's low wall, and not its high one" {
  rule = Rule.max_eaves(300)
  plan = yard_plan(erf(500, [rule]))
  roof = Roof { ridge: :north_south(0), rise: 200 }
  lean_to = Proposal { footprint: shed_ground, height: 500, roof }
  expect ask(plan, lean_to) == passes_up_to(500)
  expect ask(plan, Proposal { ..lean_to, roof: Roof { ..roof, rise: 199 } })
    == Report { violations: [broken("Erf", rule, [shed_ground], 300, 301)], tallest: 499 }
}

test "an eaves limit applies even where no low edge lies, but not where the box has no part" {
  rule = Rule.max_eaves(250)
  middle = rect(150, 2400, 250, 3000)
  expect ask(yard_plan(erf(500), [overlay("Bomen", [middle], [rule])]), barn(480, rise: 160))
    == Report { violations: [broken("Bomen", rule, [middle], 250, 320)], tallest: 410 }

  beside = overlay("Bomen", [rect(400, 2400, 500, 3000)], [rule])
  expect ask(yard_plan(erf(500), [beside]), barn(480, rise: 160)) == passes_up_to(500)
}

test "a house that's over its cap may get a roof, if its eaves are low enough" {
  rule = Rule.max_eaves(600)
  plan = Plan.compile([wonen([:max_built_area(600_000), rule]), erf(500)], [])
  roof = Roof { ridge: :east_west(1000), rise: 350 }
  box = Proposal { footprint: house, height: 900, roof }
  expect ask(plan, box) == passes_up_to(900)
  expect ask(plan, Proposal { ..box, roof: Roof { ..roof, rise: 250 } })
    == Report { violations: [broken("Wonen", rule, [house], 600, 650)], tallest: 850 }
}

test "an eaves limit of 0 allows no height, and no eaves limit stands in for a height limit" {
  expect ask(yard_plan(erf(500, [:max_eaves(0)])), barn()).tallest is none
  expect yard_plan(District { ..erf(500), rules: [:max_eaves(300)] }) fails :no_height_limit("Erf")
}

test "no height helps a roof whose narrower face is too steep" {
  plan = yard_plan(erf(500, [pitch(10, 7)]))
  report = ask(plan, barn(ridge: :north_south(100)))
  too_steep = broken("Erf", pitch(10, 7), [barn_ground], 142, 180)
  expect report == never_passes(too_steep)
  expect wording(report) == ["Erf: the roof rises 1.80 m, but the pitch limit allows 1.42 m"]

  gentler = each(barn(ridge: :north_south(100), rise: 142), barn(ridge: :north_south(0)))
  expect ask(plan, gentler) == passes_up_to(500)
}

test "a pitch limit only applies to a face that's over some of its ground" {
  box = barn(ridge: :north_south(100))
  dijk = overlay("Dijk", [rect(100, 2400, 1000, 3000)], [pitch(1, 1)])
  expect ask(yard_plan(erf(500), [dijk]), box) == passes_up_to(500)

  wider = District { ..dijk, rects: [rect(99, 2400, 1000, 3000)] }
  too_steep = broken("Dijk", pitch(1, 1), [rect(99, 2400, 400, 3000)], 100, 180)
  expect ask(yard_plan(erf(500), [wider]), box) == never_passes(too_steep)
}

test "a pitch limit that rises 0 allows only a flat top" {
  plan = yard_plan(erf(500, [pitch(0, 1)]))
  expect ask(plan, flat(barn_ground, 450)) == passes_up_to(500)
  expect ask(plan, barn(rise: 1)).violations == [broken("Erf", pitch(0, 1), [barn_ground], 0, 1)]
}

test "eaves and pitch limits are told once each, in the plan's order" {
  eaves = Rule.max_eaves(200)
  plan = yard_plan(erf(400, [pitch(1, 2), eaves, pitch(2, 4), pitch(1, 2), eaves]))
  expect ask(plan, barn()).violations == [
    broken("Erf", :max_height(400), [barn_ground], 400, 450),
    broken("Erf", pitch(1, 2), [barn_ground], 100, 180),
    broken("Erf", eaves, [barn_ground], 200, 270),
    broken("Erf", pitch(2, 4), [barn_ground], 100, 180),
  ]
}
