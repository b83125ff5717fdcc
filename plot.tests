import ./helpers { rect }

// The shed is 1 cm from the west side, 2 from the south, 3 from the east and 4 from the north.
fn front_rear_left_right(street: Direction) -> List<Int> {
  plot = Plot { bounds: rect(-10, -10, 10, 10), street, buildings: [] }
  Boundary.all.map(boundary => plot.distance(boundary, rect(-9, -8, 7, 6)))
}

test front_rear_left_right {
  :south => [2, 4, 1, 3]
  :north => [4, 2, 3, 1]
  :east  => [3, 1, 2, 4]
  :west  => [1, 3, 4, 2]
}
