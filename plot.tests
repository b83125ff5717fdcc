import ./helpers { rect }
import ./roof { Ridge }

// The shed is 1 cm from the west side, 2 from the south, 3 from the east and 4 from the north.
fn front_rear_left_right(street: Direction) -> List<Int> {
  plot = Plot { bounds: rect(-10, -10, 10, 10), street, buildings: [] }
  Boundary.all.map(boundary => plot.distance(boundary, rect(-9, -8, 7, 6)))
}

test front_rear_left_right {
  :south => [2, 4, 1, 3]
  :north => [4, 2, 3, 1]
  :east  => [3, 1, 2, 4]
  :west  => [1, 3, 4, 2]
}

test "a box that's moved away from a boundary is just that much farther from it" {
  plot = Plot { bounds: rect(-10, -10, 10, 10), street: each(Direction.all), buildings: [] }
  boundary = each(Boundary.all)
  box = Proposal { footprint: rect(-2, -3, 4, 5), height: 9 }
  moved = plot.move_away(boundary, box, 3) else panic("it's still on the map")
  expect plot.distance(boundary, moved.footprint) == plot.distance(boundary, box.footprint) + 3
  expect [rect(1, -3, 7, 5), rect(-5, -3, 1, 5), rect(-2, 0, 4, 8), rect(-2, -6, 4, 2)].has(
    moved.footprint
  )
}

test "a ridge moves with its box, unless the box moves along it" {
  plot = Plot { bounds: rect(-10, -10, 10, 10), street: :south, buildings: [] }
  (boundary, footprint, ridge, moved_ridge) = each(
    (Boundary.left, rect(3, 0, 7, 4), Ridge.north_south(1), Ridge.north_south(4)),
    (Boundary.left, rect(3, 0, 7, 4), Ridge.east_west(1), Ridge.east_west(1)),
    (Boundary.rear, rect(0, -3, 4, 1), Ridge.north_south(1), Ridge.north_south(1)),
    (Boundary.rear, rect(0, -3, 4, 1), Ridge.east_west(1), Ridge.east_west(-2)),
  )
  box = Proposal { footprint: rect(0, 0, 4, 4), height: 9, roof: Roof { ridge, rise: 2 } }
  expect plot.move_away(boundary, box, 3)
    == Proposal { footprint, height: 9, roof: Roof { ridge: moved_ridge, rise: 2 } }
}

test "a box can be moved to the edge of the map, and no farther" {
  plot = Plot { bounds: rect(-10, -10, 10, 10), street: :south, buildings: [] }
  box = Proposal { footprint: rect(-1, -1, 1, 1), height: 9 }
  boundary = each(Boundary.all)
  expect plot.move_away(boundary, box, max_length - 1) is not none
  expect plot.move_away(boundary, box, max_length) is none
}
