// The plot and the plans that the tests of `check` share, and short ways to ask and answer.
//
// The plot is 10 m wide and 30 m deep, with the street to the south. In `yard_plan`, the house is
// all of zone Wonen, zone Erf is the L around it, and the first 5 m are unzoned. In `street_plan`,
// two zones run the length of the street, and so reach past the plot on both sides.
//
//          yard_plan             street_plan
//   3000 +------------+      - +------------+ -
//        |     Erf    |        |   garden   |
//   1500 +-------+    |      - +------------+ -
//        | Wonen |    |        |            |
//    500 +-------+----+        |   house    |
//        |            |        |            |
//      0 +------------+      - +------------+ -
//        0      700 1000

import ./geometry { Length, Rect }
import ./helpers { rect }
import ./measure { Finding }
import ./plan { Plan }
import ./plot { Height, Plot, Proposal }
import ./plotfit { check }
import ./report { Report, Violation }
import ./rules { District, Rule }

pub const house = rect(0, 500, 700, 1500)
pub const beside_house = rect(700, 500, 1000, 1500)
pub const behind_house = rect(0, 1500, 1000, 3000)
pub const shed_ground = rect(0, 2400, 400, 2800)

pub const home = Plot { bounds: rect(0, 0, 1000, 3000), street: :south, buildings: [house] }

pub fn plot_with(buildings: [Rect]) -> Plot { Plot { ..home, buildings } }

pub fn zone(name: Str, rects: [Rect], height_limit: Length, rules: [Rule] = []) -> District {
  District { name, rects, rules: [:max_height(height_limit)] + rules }
}

pub fn overlay(name: Str, rects: [Rect], rules: [Rule]) -> District {
  District { name, rects, rules }
}

pub fn wonen(rules: [Rule] = []) -> District { zone("Wonen", [house], 900, rules) }

// Most answers depend on the height limit, so each test gives its own.
pub fn erf(height_limit: Length, rules: [Rule] = []) -> District {
  zone("Erf", [beside_house, behind_house], height_limit, rules)
}

pub fn yard_plan(yard: District, overlays: [District] = []) -> Plan {
  Plan.compile([wonen(), yard], overlays)
}

pub const garden_ground = rect(-5000, 1500, 5000, 3000)

pub fn garden(height_limit: Length, rules: [Rule] = []) -> District {
  zone("garden", [garden_ground], height_limit, rules)
}

pub fn street_plan(rear: District, overlays: [District] = []) -> Plan {
  Plan.compile([zone("house", [rect(-5000, 0, 5000, 1500)], 900), rear], overlays)
}

pub fn flat(footprint: Rect, height: Height) -> Proposal { Proposal { footprint, height } }

pub fn ask(plan: Plan, box: Proposal, plot: Plot = home) -> Report { check(plan, plot, box) }

pub fn broken(district: Str, rule: Rule, pieces: [Rect], limit: Int, actual: Int) -> Violation {
  :broken_rule(Finding { district, rule, pieces, limit, actual })
}

pub fn passes_up_to(tallest: Height) -> Report { Report { violations: [], tallest } }

pub fn never_passes(violation: Violation) -> Report {
  Report { violations: [violation], tallest: none }
}

pub fn wording(report: Report) -> List<Text> { report.violations.map(violation => "{violation}") }
