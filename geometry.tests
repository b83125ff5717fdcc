import ./helpers { SmallRect, rect, squares }

test "rectangles that share an edge or a corner have no ground in common" {
  neighbor = each(rect(300, 0, 400, 200), rect(0, -50, 300, 0), rect(300, 200, 400, 300))
  expect rect(0, 0, 300, 200).intersection(neighbor) is none
}

test "an intersection has the squares that are in both rectangles" (a: SmallRect, b: SmallRect) {
  in_both = squares(a.rect()).filter(square => squares(b.rect()).has(square))
  expect (a.rect().intersection(b.rect()).map(part => squares(part)) else []) == in_both
}
