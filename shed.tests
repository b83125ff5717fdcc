// A shed with a pitched roof, at the end of an L-shaped yard.

import ./geometry { Length, Rect }
import ./helpers { rect }
import ./plan { Plan }
import ./plot { Height, Plot, Proposal }
import ./plotfit { check }
import ./report { Report, Violation }
import ./roof { Ridge, Rise, Roof }
import ./rules { District, Finding, Rule }

const house = rect(0, 500, 700, 1500)
const shed_ground = rect(0, 2400, 400, 3000)

fn wonen(rules: [Rule] = []) -> District {
  District { name: "Wonen", rects: [house], rules: [:max_height(900)] + rules }
}

fn erf(rules: [Rule] = [], limit: Length = 500) -> District {
  rects = [rect(700, 500, 1000, 1500), rect(0, 1500, 1000, 3000)]
  District { name: "Erf", rects, rules: [:max_height(limit)] + rules }
}

fn plan_with(yard: District, overlays: [District] = []) -> Plan {
  Plan.compile([wonen(), yard], overlays)
}

fn shed(height: Height = 450, ridge: Ridge = :north_south(200), rise: Rise = 180) -> Proposal {
  Proposal { footprint: shed_ground, height, roof: Roof { ridge, rise } }
}

fn ask(plan: Plan, box: Proposal) -> Report {
  check(plan, Plot { bounds: rect(0, 0, 1000, 3000), street: :south, buildings: [house] }, box)
}

fn broken(district: Str, rule: Rule, pieces: [Rect], limit: Int, actual: Int) -> Violation {
  :broken_rule(Finding { district, rule, pieces, limit, actual })
}

test "the tallest height has to leave 1 cm of wall" {
  plan = plan_with(erf(limit: 300))
  too_tall = broken("Erf", :max_height(300), [shed_ground], 300, 450)
  expect ask(plan, shed(rise: 299)) == Report { violations: [too_tall], tallest: 300 }
  expect ask(plan, shed(300, rise: 299)) == Report { violations: [], tallest: 300 }
  expect ask(plan, shed(rise: 300)) == Report { violations: [too_tall], tallest: none }
}
