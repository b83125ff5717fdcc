import ./geometry { max_length }
import ./helpers { SmallRect, rect, squares }

const garden = rect(0, 0, 1000, 1000)

test "ground under several footprints counts once" {
  shed = rect(0, 0, 300, 200)
  expect covered_area(garden, []) == 0
  expect covered_area(garden, [shed, shed, shed]) == 60_000
  expect covered_area(garden, [rect(10, 10, 20, 20), shed]) == 60_000
  expect covered_area(garden, [shed, rect(299, 199, 301, 201)]) == 60_003
}

test "a courtyard isn't covered" {
  wings = [rect(0, 0, 30, 10), rect(0, 20, 30, 30), rect(0, 0, 10, 30), rect(20, 0, 30, 30)]
  expect covered_area(garden, wings) == 800
}

test "only what's in the window counts" {
  expect covered_area(garden, [rect(-500, 990, 10, 2000), rect(1000, 0, 1200, 200)]) == 100
}

test "the largest area is exact" {
  map = rect(-max_length, -max_length, max_length, max_length)
  all_but_a_corner = [Rect { ..map, east: max_length - 1 }, Rect { ..map, north: max_length - 1 }]
  expect covered_area(map, all_but_a_corner) == 3_999_999_999_999_999_999
}

test "the area is the number of covered squares" (window: SmallRect, small: List<SmallRect>) {
  rects = small.map(one => one.rect())
  covered = Set.of(rects.flat_map(one => squares(one)))
  expect covered_area(window.rect(), rects)
    == squares(window.rect()).count(square => covered.has(square))
}
