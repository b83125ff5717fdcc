import ./helpers { rect }
import ./rules { Rule, Slope }

fn wording(rule: Rule, limit: Int, actual: Int) -> Text {
  finding = Finding { district: "Tuin", rule, part: rect(0, 0, 1, 1), limit, actual }
  "{Violation.broken_rule(finding)}"
}

test "each broken rule is explained with its numbers" {
  expect wording(:max_height(300), 300, 305) == "Tuin: 3.05 m tall, but the limit is 3.00 m"
  expect wording(:slope(Slope { from: :left, base: 200, rise: 1, run: 1 }), 250, 1000)
    == "Tuin: 10.00 m tall, but the slope from the left boundary allows 2.50 m"
  expect wording(:setback(:rear, 100), 100, 0)
    == "Tuin: 0.00 m from the rear boundary, but 1.00 m is required"
  expect wording(:max_built_area(300_000), 300_000, 300_001)
    == "Tuin: 30.0001 m² built on, but the cap is 30 m²"
  expect wording(:max_coverage(50), 75_000, 80_000)
    == "Tuin: 8 m² built on, but the cap of 50% is 7.5000 m²"
}

test "ground that can't be built on is given in square meters" {
  expect "{Violation.off_plot(100)}" == "0.0100 m² of the footprint is off the plot"
  expect "{Violation.unzoned(20_000)}" == "2 m² of the footprint is in no zone"
}
