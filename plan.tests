import ./helpers { SmallRect, rect, squares }
import ./rules { Rule, Slope }

fn zone(name: Str, bounds: Rect) -> District {
  District { name, bounds, rules: [:max_height(300)] }
}

const left = rect(0, 0, 100, 100)
const right = rect(100, 0, 200, 100)

test "zones may touch, and overlays may lie anywhere and have any rules" {
  overlays = [
    zone("dike", rect(50, 0, 900, 50)),
    District { name: "view", bounds: left, rules: [] },
  ]
  expect Plan.compile([zone("house", left), zone("garden", right)], overlays) succeeds
  expect Plan.compile([], []) succeeds
}

test "a name can't be used twice" {
  expect Plan.compile([zone("a", left), zone("a", right)], []) fails :duplicate_name("a")
  expect Plan.compile([zone("a", left)], [zone("a", right)]) fails :duplicate_name("a")
  expect Plan.compile(
    [],
    [zone("a", left), zone("b", left), zone("b", right)],
  ) fails :duplicate_name("b")
}

test "a zone needs a height limit" {
  open = District { name: "open", bounds: right, rules: [] }
  expect Plan.compile([zone("a", left), open], []) fails :no_height_limit("open")
}

test "no other rule stands in for a height limit" {
  slope = Slope { from: :front, base: 300, rise: 1, run: 1 }
  rules: List<Rule> = [:slope(slope), :setback(:rear, 100), :max_built_area(0), :max_coverage(50)]
  expect Plan.compile([District { name: "a", bounds: left, rules }], []) fails :no_height_limit("a")
}

test "an overlap of one square centimeter is found, past a zone that starts in between" {
  zones = [zone("c", rect(99, 99, 200, 200)), zone("b", rect(50, 500, 60, 600)), zone("a", left)]
  expect Plan.compile(zones, []) fails :zones_overlap("a", "c")
}

test "a plan is refused exactly when a square is in two zones" (small: List<SmallRect>) {
  zones = List.filled_by(small.size, at => zone("{at}", small[at].rect()))
  zoned = zones.flat_map(one => squares(one.bounds))
  if Set.of(zoned).size == zoned.size {
    expect Plan.compile(zones, []) succeeds
  } else {
    expect Plan.compile(zones, []) fails :zones_overlap(_, _)
  }
}

fn refusal(zones: [District], overlays: [District] = []) -> Text {
  _ = Plan.compile(zones, overlays) catch e { return "{e}" }
  "accepted"
}

test "each reason for refusing a plan has its own words" {
  open = District { name: "open", bounds: right, rules: [] }
  expect refusal([zone("house", left)], [zone("house", right)]) == "the name house is used twice"
  expect refusal([zone("house", left), open]) == "zone open has no height limit"
  expect refusal([zone("house", left), zone("garden", rect(99, 0, 200, 100))])
    == "zones house and garden overlap"
}
