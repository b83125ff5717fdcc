import ./helpers { SmallRect, rect, squares }
import ./rules { Rule, Slope }

fn zone(name: Str, bounds: Rect) -> District { zone_of(name, [bounds]) }

fn zone_of(name: Str, rects: [Rect]) -> District {
  District { name, rects, rules: [:max_height(300)] }
}

const left = rect(0, 0, 100, 100)
const right = rect(100, 0, 200, 100)

test "zones may touch, and overlays may lie anywhere and have any rules" {
  overlays = [
    zone("dike", rect(50, 0, 900, 50)),
    District { name: "view", rects: [left], rules: [] },
  ]
  expect Plan.compile([zone("house", left), zone("garden", right)], overlays) succeeds
  expect Plan.compile([], []) succeeds
}

test "a name can't be used twice" {
  expect Plan.compile([zone("a", left), zone("a", right)], []) fails :duplicate_name("a")
  expect Plan.compile([zone("a", left)], [zone("a", right)]) fails :duplicate_name("a")
  expect Plan.compile(
    [],
    [zone("a", left), zone("b", left), zone("b", right)],
  ) fails :duplicate_name("b")
}

test "a zone needs a height limit" {
  open = District { name: "open", rects: [right], rules: [] }
  expect Plan.compile([zone("a", left), open], []) fails :no_height_limit("open")
}

test "no other rule stands in for a height limit" {
  slope = Slope { from: :front, base: 300, rise: 1, run: 1 }
  rules: List<Rule> = [:slope(slope), :setback(:rear, 100), :max_built_area(0), :max_coverage(50)]
  expect Plan.compile([District { name: "a", rects: [left], rules }], []) fails :no_height_limit(
    "a"
  )
}

test "an overlap of one square centimeter is found, past a zone that starts in between" {
  zones = [zone("c", rect(99, 99, 200, 200)), zone("b", rect(50, 500, 60, 600)), zone("a", left)]
  expect Plan.compile(zones, []) fails :zones_overlap("a", "c")
}

test "a plan is refused exactly when a square is in two zones" (small: List<SmallRect>) {
  zones = List.filled_by(small.size, at => zone("{at}", small[at].rect()))
  zoned = zones.flat_map(one => squares(one.rects[0]))
  if Set.of(zoned).size == zoned.size {
    expect Plan.compile(zones, []) succeeds
  } else {
    expect Plan.compile(zones, []) fails :zones_overlap(_, _)
  }
}

test "the rectangles of a zone or overlay may touch or lie apart, with another zone between them" {
  rects = [rect(200, 0, 300, 100), left, rect(0, 100, 300, 200)]
  expect Plan.compile(
    [zone_of("a", rects), zone("b", right)],
    [zone_of("c", rects), zone_of("d", rects)],
  ) succeeds
}

test "a zone or overlay needs a rectangle" {
  expect Plan.compile([zone("a", left), zone_of("b", [])], []) fails :no_rectangles("b")
  expect Plan.compile([zone("a", left)], [zone_of("b", [])]) fails :no_rectangles("b")
}

test "a zone or overlay can't overlap itself, by one square centimeter or by a repeated rectangle" {
  bad = zone_of("b", [each(left, rect(99, 99, 100, 101)), rect(0, 500, 9, 509), left])
  expect Plan.compile([zone("a", right), bad], []) fails :overlaps_itself("b")
  expect Plan.compile([], [zone("a", left), bad]) fails :overlaps_itself("b")
}

test "zones can't overlap in their later rectangles" {
  zones = [
    zone_of("a", [rect(0, 500, 9, 509), left]),
    zone_of("b", [right, rect(99, 99, 100, 101)]),
  ]
  expect Plan.compile(zones, []) fails :zones_overlap("a", "b")
}

fn has_a_square_twice(rects: [Rect]) -> Bool {
  all = rects.flat_map(one => squares(one))
  Set.of(all).size < all.size
}

test "two districts are refused just when they overlap, and for a true reason" (
  a: [SmallRect; 2],
  b: [SmallRect; 2],
) {
  (in_a, in_b) = (a.map(one => one.rect()), b.map(one => one.rect()))
  districts = [zone_of("a", in_a), zone_of("b", in_b)]
  var reasons = List<Text>()
  if has_a_square_twice(in_a) { reasons.push("a overlaps itself") }
  if has_a_square_twice(in_b) { reasons.push("b overlaps itself") }
  expect if reasons.is_empty() {
    refusal([], districts) == "accepted"
  } else {
    reasons.has(refusal([], districts))
  }

  if in_a.any(one => in_b.any(other => has_a_square_twice([one, other]))) {
    reasons.extend(["zones a and b overlap", "zones b and a overlap"])
  }

  expect if reasons.is_empty() {
    refusal(districts) == "accepted"
  } else {
    reasons.has(refusal(districts))
  }
}

fn refusal(zones: [District], overlays: [District] = []) -> Text {
  _ = Plan.compile(zones, overlays) catch e { return "{e}" }
  "accepted"
}

test "each reason for refusing a plan has its own words" {
  open = District { name: "open", rects: [right], rules: [] }
  expect refusal([zone("house", left)], [zone("house", right)]) == "the name house is used twice"
  expect refusal([zone("house", left), open]) == "zone open has no height limit"
  expect refusal([zone("house", left), zone("garden", rect(99, 0, 200, 100))])
    == "zones house and garden overlap"
  expect refusal([zone_of("yard", [])]) == "yard has no rectangles"
  expect refusal([zone_of("yard", [left, left])]) == "yard overlaps itself"
}
