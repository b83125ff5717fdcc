import ./helpers { rect }
import ./rules { Rule }

// The plot is 10 m wide and 30 m deep. Its southern 15 m are in one zone and the rest in another.
const empty_plot = Plot { bounds: rect(0, 0, 1000, 3000), buildings: [] }
const house_zone = rect(-5000, 0, 5000, 1500)
const garden_zone = rect(-5000, 1500, 5000, 3000)

fn plan_with(garden_rules: [Rule], overlays: [District] = []) -> Plan {
  house = District { name: "house", bounds: house_zone, rules: [:max_height(900)] }
  garden = District {
    name: "garden",
    bounds: garden_zone,
    rules: [:max_height(300)] + garden_rules,
  }

  Plan.compile([house, garden], overlays)
}

fn ask(plan: Plan, footprint: Rect, height: Height, plot: Plot = empty_plot) -> Report {
  check(plan, plot, Proposal { footprint, height })
}

fn broken(district: Str, rule: Rule, part: Rect, limit: Int, actual: Int) -> Violation {
  :broken_rule(Finding { district, rule, part, limit, actual })
}

fn passes_up_to(tallest: Height) -> Report { Report { violations: [], tallest } }

test "a box may be as tall as the limit, and no taller" {
  shed = rect(100, 2000, 400, 2200)
  expect ask(plan_with([]), shed, each(1, 300)) == passes_up_to(300)
  expect ask(plan_with([]), shed, 301)
    == Report { violations: [broken("garden", :max_height(300), shed, 300, 301)], tallest: 300 }
}

test "a box that ends on a zone's edge isn't in it, but one centimeter more is" {
  expect ask(plan_with([]), rect(0, 1000, 500, 1500), 900) == passes_up_to(900)

  report = ask(plan_with([]), rect(0, 1000, 500, 1501), 900)
  expect report.violations
    == [broken("garden", :max_height(300), rect(0, 1500, 500, 1501), 300, 900)]
  expect report.tallest == 300
}

test "an overlay can lower a zone's limit, but not raise it" {
  limit = each(250, 600)
  overlay = District { name: "view", bounds: garden_zone, rules: [:max_height(limit)] }
  expect ask(plan_with([], [overlay]), rect(0, 2000, 100, 2100), 200)
    == passes_up_to(min(limit, 300))
}

test "no height is reported where nothing may be built" {
  shed = rect(0, 2000, 100, 2100)
  expect ask(plan_with([:max_height(0)]), shed, 1)
    == Report { violations: [broken("garden", :max_height(0), shed, 0, 1)], tallest: none }
}

test "a box has to be on the plot" {
  expect ask(plan_with([]), rect(-1, 2000, 100, 2100), 200)
    == Report { violations: [:off_plot(100)], tallest: none }
  expect ask(plan_with([]), rect(1000, 2000, 1100, 2100), 999)
    == Report { violations: [:off_plot(10_000)], tallest: none }
}

test "an overlay doesn't make up for a missing zone" {
  deep_plot = Plot { ..empty_plot, bounds: rect(0, 0, 1000, 4000) }
  overlay = District { name: "view", bounds: deep_plot.bounds, rules: [:max_height(300)] }
  expect ask(plan_with([], [overlay]), rect(0, 2900, 100, 3002), 200, deep_plot)
    == Report { violations: [:unzoned(200)], tallest: none }
}
