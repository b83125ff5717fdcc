// Zones and overlays of several rectangles, and caps on a plot that's already built on.

import ./fixtures {
  ask, beside_house, behind_house, broken, erf, flat, house, never_passes, overlay, passes_up_to,
  plot_with, shed_ground, wonen, wording, yard_plan,
}
import ./geometry { Rect }
import ./helpers { rect }
import ./measure { Finding }
import ./plan { Plan }
import ./plot { Boundary }
import ./report { Report, Suggestion, Violation }
import ./rules { District, Rule, Slope }

test "a zone's rectangles share its cap" {
  cap = Rule.max_built_area(300_000)
  plan = yard_plan(erf(300, [cap]))
  report = ask(plan, flat(rect(700, 700, 1000, 2300), 300))
  pieces = [rect(700, 700, 1000, 1500), rect(700, 1500, 1000, 2300)]
  expect report == never_passes(broken("Erf", cap, pieces, 300_000, 480_000))
  expect "{report.violations[0]}" == "Erf: 48 m² built on, but the cap is 30 m²"
  expect ask(plan, flat(rect(700, 1000, 1000, 2000), 300)) == passes_up_to(300)
}

test "a cap counts a shed in a rectangle that the box doesn't reach" {
  cap = Rule.max_built_area(300_000)
  footprint = rect(700, 500, 1000, 900)
  plot = plot_with([house, rect(0, 2600, 500, 3000)])
  expect ask(yard_plan(erf(300, [cap])), flat(footprint, 300), plot)
    == never_passes(broken("Erf", cap, [footprint], 300_000, 320_000))
}

test "a cap ignores a building that's off the plot, but counts 1 cm of it that's on" {
  cap = Rule.max_built_area(160_000)
  plan = yard_plan(erf(500, [cap]))
  shed = flat(shed_ground, 250)
  expect ask(plan, shed, plot_with([house, rect(1000, 2400, 1500, 2800)])) == passes_up_to(500)
  expect ask(plan, shed, plot_with([house, rect(999, 2400, 1500, 2800)]))
    == never_passes(broken("Erf", cap, [shed_ground], 160_000, 160_400))
}

test "a percentage is of all the zone's ground on the plot" {
  cap = Rule.max_coverage(25)
  plan = yard_plan(erf(300, [cap]))
  expect ask(plan, flat(rect(700, 500, 1000, each(1300, 2000)), 300)) == passes_up_to(300)
  expect ask(plan, flat(rect(700, 500, 1000, 2001), 300)) == never_passes(
    broken("Erf", cap, [beside_house, rect(700, 1500, 1000, 2001)], 450_000, 450_300)
  )
}

test "a percentage is rounded down once, and not for each rectangle" {
  cap = Rule.max_coverage(50)
  rects = [rect(0, 2000, 3, 2001), rect(3, 2000, 6, 2001), rect(9, 2000, 10, 2001)]
  plan = yard_plan(erf(300), [overlay("Strook", rects, [cap])])
  expect ask(plan, flat(rects[0], 300)) == passes_up_to(300)
  expect ask(plan, flat(rect(0, 2000, 4, 2001), 300))
    == never_passes(broken("Strook", cap, [rects[0], rect(3, 2000, 4, 2001)], 3, 4))
}

test "a slope or a setback goes by the nearest piece, and is reported once" {
  footprint = rect(700, 1000, 1000, 2000)
  pieces = [rect(700, 1000, 1000, 1500), rect(700, 1500, 1000, 2000)]
  slope = Rule.slope(Slope { from: :rear, base: 200, rise: 1, run: 20 })
  expect ask(yard_plan(erf(300, [slope])), flat(footprint, 320)) == Report {
    violations: [
      broken("Erf", :max_height(300), pieces, 300, 320),
      broken("Erf", slope, pieces, 250, 320),
    ],
    tallest: 250,
  }

  // A move away from the rear would end on unzoned land.
  boundary = each(Boundary.front, Boundary.rear)
  setback = Rule.setback(boundary, 1600)
  moved = Suggestion {
    boundary,
    distance: 600,
    footprint: rect(700, 1600, 1000, 2600),
    roof: none,
    tallest: 300,
  }

  expect ask(yard_plan(erf(300, [setback])), flat(footprint, 300)) == Report {
    violations: [broken("Erf", setback, pieces, 1600, 1000)],
    tallest: none,
    suggestion: if boundary == :front { moved } else { none },
  }
}

test "the corner that an L leaves open isn't in its zone" {
  footprint = rect(100, 600, 600, 1400)
  expect ask(yard_plan(erf(300)), flat(footprint, 800)) == passes_up_to(900)
  expect ask(Plan.compile([erf(300)], []), flat(footprint, 800)) == never_passes(:unzoned(400_000))
}

fn bomen(second: Rect) -> District {
  overlay("Bomen", [rect(0, 2000, 300, 2300), second], [:max_built_area(100_000)])
}

test "the ground between an overlay's rectangles isn't in it" {
  pieces = [rect(100, 2000, 300, 2300), rect(700, 2000, 900, 2300)]
  plan = yard_plan(erf(300), [bomen(rect(700, 2000, 1000, 2300))])
  expect ask(plan, flat(rect(100, 2000, 900, 2300), 300))
    == never_passes(broken("Bomen", :max_built_area(100_000), pieces, 100_000, 120_000))
}

test "a zone or overlay that overlaps itself by a centimeter is refused" {
  expect yard_plan(erf(300), [bomen(rect(299, 2000, 1000, 2300))]) fails :overlaps_itself("Bomen")

  long_erf = District { ..erf(300), rects: [rect(700, 500, 1000, 1501), behind_house] }
  expect yard_plan(long_erf) fails :overlaps_itself("Erf")
}

test "an overlay's name may differ from a zone's only in case or by a space, and may be empty" {
  names = ["erf", "Erf ", ""]
  rule = Rule.max_height(200)
  plan = yard_plan(erf(500), names.map(name => overlay(name, [behind_house], [rule])))
  violations = names.map(name => broken(name, rule, [shed_ground], 200, 250))
  expect ask(plan, flat(shed_ground, 250)) == Report { violations, tallest: 200 }
}

// The house is 70 m², so it's over this cap.
const house_cap = Rule.max_built_area(600_000)

test "a house that's over its cap may get a new story, even if it's given in two parts" {
  plan = Plan.compile([wonen([each(house_cap, Rule.max_coverage(0))]), erf(300)], [])
  expect ask(plan, flat(house, 900)) == passes_up_to(900)
  expect ask(plan, flat(house, 900), plot_with([rect(0, 500, 700, 1000), rect(0, 1000, 700, 1500)]))
    == passes_up_to(900)
}

test "with any new ground, the cap is held against all that's built on" {
  plan = Plan.compile([wonen([house_cap]), erf(300)], [])
  refused = never_passes(broken("Wonen", house_cap, [house], 600_000, 700_000))
  expect ask(plan, flat(house, 900), plot_with([rect(0, 500, 700, 1499)])) == refused

  all_but_a_corner = [rect(0, 500, 700, 1499), rect(0, 500, 699, 1500)]
  expect ask(plan, flat(house, 900), plot_with(all_but_a_corner)) == refused
}

test "new ground in one zone doesn't bring in the cap of another" {
  plan = Plan.compile([wonen([house_cap]), erf(300, [:max_built_area(300_000)])], [])
  expect ask(plan, flat(rect(0, 1000, 700, 1800), 300)) == passes_up_to(300)
  expect wording(ask(plan, flat(rect(0, 1000, 700, 2000), 300)))
    == ["Erf: 35 m² built on, but the cap is 30 m²"]
}

test "new ground in a later piece brings in the cap, and every piece is highlighted" {
  cap = Rule.max_built_area(0)
  pieces = [rect(700, 1400, 800, 1500), rect(700, 1500, 800, 1501)]
  plan = yard_plan(erf(300, [cap]))
  expect ask(plan, flat(rect(700, 1400, 800, 1501), 300), plot_with([pieces[0]]))
    == never_passes(broken("Erf", cap, pieces, 0, 10_100))
}

test "ground that's off the plot isn't new ground" {
  dijk = overlay("Dijk", [rect(-500, 0, 700, 3000)], [house_cap])
  expect ask(yard_plan(erf(300), [dijk]), flat(Rect { ..house, west: -1 }, 300))
    == never_passes(:off_plot(1000))
}

test "a new story still has to keep heights, slopes and setbacks" {
  slope = Rule.slope(Slope { from: :front, base: 300, rise: 1, run: 1 })
  setback = Rule.setback(:left, 1)
  expect ask(Plan.compile([wonen([house_cap, slope])], []), flat(house, 800)) == passes_up_to(800)
  expect ask(Plan.compile([wonen([house_cap, slope, setback])], []), flat(house, 901)) == Report {
    violations: [
      broken("Wonen", :max_height(900), [house], 900, 901),
      broken("Wonen", slope, [house], 800, 901),
      broken("Wonen", setback, [house], 1, 0),
    ],
    tallest: none,
  }
}

fn without_pieces(report: Report) -> Report {
  violations = report.violations.map(violation => {
    :broken_rule(finding) = violation else return violation
    Violation.broken_rule(Finding { ..finding, pieces: [] })
  })

  Report { ..report, violations }
}

test "the yard gives the same answers if it's cut the other way, or in three" {
  slope = Slope { from: :left, base: 100, rise: 1, run: 3 }
  yard =
    erf(300, [:max_coverage(33), :max_built_area(300_000), :slope(slope), :setback(:rear, 750)])
  rects: List<Rect> = each(
    [rect(0, 1500, 700, 3000), rect(700, 500, 1000, 3000)],
    [rect(333, 1500, 1000, 3000), beside_house, rect(0, 1500, 333, 3000)],
  )

  (west, south) = (each(0, 332, 699, 700), each(499, 1499, 2000))
  footprint = rect(west, south, 900, each(2001, 2300))
  plot = plot_with([house, rect(300, 2000, 1000, 2300)])
  as_given = ask(yard_plan(yard), flat(footprint, 300), plot)
  recut = ask(yard_plan(District { ..yard, rects }), flat(footprint, 300), plot)
  expect without_pieces(recut) == without_pieces(as_given)
}
