// A shed with a pitched roof, at the end of an L-shaped yard.

import ./geometry { Length, Rect }
import ./helpers { rect }
import ./plan { Plan }
import ./plot { Height, Plot, Proposal }
import ./plotfit { check }
import ./report { Report, Violation }
import ./roof { Ridge, Rise, Roof }
import ./rules { District, Finding, Rule }

const house = rect(0, 500, 700, 1500)
const shed_ground = rect(0, 2400, 400, 3000)

fn wonen(rules: [Rule] = []) -> District {
  District { name: "Wonen", rects: [house], rules: [:max_height(900)] + rules }
}

fn erf(rules: [Rule] = [], limit: Length = 500) -> District {
  rects = [rect(700, 500, 1000, 1500), rect(0, 1500, 1000, 3000)]
  District { name: "Erf", rects, rules: [:max_height(limit)] + rules }
}

fn plan_with(yard: District, overlays: [District] = []) -> Plan {
  Plan.compile([wonen(), yard], overlays)
}

fn shed(height: Height = 450, ridge: Ridge = :north_south(200), rise: Rise = 180) -> Proposal {
  Proposal { footprint: shed_ground, height, roof: Roof { ridge, rise } }
}

fn ask(plan: Plan, box: Proposal) -> Report {
  check(plan, Plot { bounds: rect(0, 0, 1000, 3000), street: :south, buildings: [house] }, box)
}

fn broken(district: Str, rule: Rule, pieces: [Rect], limit: Int, actual: Int) -> Violation {
  :broken_rule(Finding { district, rule, pieces, limit, actual })
}

test "the tallest height has to leave 1 cm of wall" {
  plan = plan_with(erf(limit: 300))
  too_tall = broken("Erf", :max_height(300), [shed_ground], 300, 450)
  expect ask(plan, shed(rise: 299)) == Report { violations: [too_tall], tallest: 300 }
  expect ask(plan, shed(300, rise: 299)) == Report { violations: [], tallest: 300 }
  expect ask(plan, shed(rise: 300)) == Report { violations: [too_tall], tallest: none }
}

fn wording(report: Report) -> List<Text> { report.violations.map(violation => "{violation}") }

fn overlay(name: Str, rects: [Rect], rule: Rule) -> District {
  District { name, rects, rules: [rule] }
}

test "a lean-to is held to a zone's limit where it enters that zone, rounded up" {
  plan = plan_with(erf(limit: 300))
  roof = Roof { ridge: :east_west(1300), rise: 101 }
  lean_to = Proposal { footprint: rect(0, 1300, 700, 1800), height: 400, roof }
  report = ask(plan, lean_to)
  too_tall = broken("Erf", :max_height(300), [rect(0, 1500, 700, 1800)], 300, 360)
  expect report == Report { violations: [too_tall], tallest: 340 }
  expect wording(report) == ["Erf: 3.60 m tall, but the limit is 3.00 m"]

  // At 341 it enters at 300.6.
  expect ask(plan, Proposal { ..lean_to, height: 340 }).violations == []
  expect wording(ask(plan, Proposal { ..lean_to, height: 341 }))
    == ["Erf: 3.01 m tall, but the limit is 3.00 m"]
}

test "the highest of an overlay's pieces decides, and the ridge between them doesn't" {
  rects = [rect(0, 2400, 50, 3000), rect(300, 2400, 400, 3000)]
  plan = plan_with(erf(), [overlay("Zicht", rects, :max_height(300))])
  expect ask(plan, shed())
    == Report { violations: [broken("Zicht", :max_height(300), rects, 300, 360)], tallest: 390 }

  // The roof may touch the limit.
  expect ask(plan, shed(390)).violations == []
}

test "ground that's off the plot shapes the roof, but isn't held to a limit" {
  roof = Roof { ridge: :north_south(1200), rise: 200 }
  lean_to = Proposal { footprint: rect(800, 2400, 1200, 3000), height: 450, roof }
  too_tall = broken("Erf", :max_height(300), [rect(800, 2400, 1000, 3000)], 300, 350)
  expect ask(plan_with(erf(limit: 300)), lean_to)
    == Report { violations: [:off_plot(120_000), too_tall], tallest: none }
}
