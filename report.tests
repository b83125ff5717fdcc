import ./geometry { Length }
import ./helpers { rect }
import ./plot { Boundary }
import ./rules { Rule, Slope }

fn wording(rule: Rule, limit: Int, actual: Int) -> Text {
  finding = Finding { district: "Tuin", rule, pieces: [rect(0, 0, 1, 1)], limit, actual }
  "{Violation.broken_rule(finding)}"
}

test "each broken rule is explained with its numbers" {
  expect wording(:max_height(300), 300, 305) == "Tuin: 3.05 m tall, but the limit is 3.00 m"
  expect wording(:slope(Slope { from: :left, base: 200, rise: 1, run: 1 }), 250, 1000)
    == "Tuin: 10.00 m tall, but the slope from the left boundary allows 2.50 m"
  expect wording(:setback(:rear, 100), 100, 0)
    == "Tuin: 0.00 m from the rear boundary, but 1.00 m is required"
  expect wording(:max_built_area(300_000), 300_000, 300_001)
    == "Tuin: 30.0001 m² built on, but the cap is 30 m²"
  expect wording(:max_coverage(50), 75_000, 80_000)
    == "Tuin: 8 m² built on, but the cap of 50% is 7.5000 m²"
}

test "ground that can't be built on is given in square meters" {
  expect "{Violation.off_plot(100)}" == "0.0100 m² of the footprint is off the plot"
  expect "{Violation.unzoned(20_000)}" == "2 m² of the footprint is in no zone"
}

test "a boundary is called by its own name" {
  (boundary, word) = each(
    (Boundary.front, "front"),
    (Boundary.rear, "rear"),
    (Boundary.left, "left"),
    (Boundary.right, "right"),
  )
  expect wording(:setback(boundary, 100), 100, 99)
    == "Tuin: 0.99 m from the {word} boundary, but 1.00 m is required"
  expect wording(:slope(Slope { from: boundary, base: 0, rise: 1, run: 1 }), 99, 100)
    == "Tuin: 1.00 m tall, but the slope from the {word} boundary allows 0.99 m"
}

// Reads a number such as "3.05 m" back as a whole number of its last decimal place.
fn read_back(text: Str, unit: Str, places: Int) -> Int? {
  (whole, fraction) = (try text.strip_suffix(unit)).cut('.')
  digits = fraction else return "{whole}{"0".repeat(places)}".to_int()
  if digits.size == places { "{whole}{digits}".to_int() } else { none }
}

test "no length or area is rounded in its wording" (cm: Length, square_cm: SquareCm) {
  expect read_back(meters(cm), " m", 2) == cm
  expect read_back(square_meters(square_cm), " m²", 4) == square_cm
}
