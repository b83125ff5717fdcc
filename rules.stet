// What a plan can ask of a building, and how a building measures up to it.

import ./geometry { Length, Rect, max_length }
import ./plot { Height }

// A limit on the part of a building that's inside a zone or an overlay.
pub type Rule =
  // The building may be this tall at most. With 0, nothing may be built.
  | max_height(Length)

// A zone or an overlay: a piece of the map, and the rules that apply on it.
pub data District { name: Text, bounds: Rect, rules: List<Rule> }

// One rule, held against the part of a proposal that it applies to.
pub data Finding {
  // The name of the zone or overlay that has the rule.
  district: Text,
  rule: Rule,
  // The part of the footprint that's on the plot and in that zone or overlay.
  part: Rect,
  // What the rule comes to on that part: a height in centimeters.
  limit: Int,
  // What the proposal has, in the same unit.
  actual: Int,
}

// Measures a box against one of a district's rules. `part` has to be inside the district.
pub fn measure(rule: Rule, district: District, part: Rect, height: Height) -> Finding {
  (limit, actual) = match rule {
    :max_height(limit) => (limit, height)
  }

  Finding { district: district.name, rule, part, limit, actual }
}

pub fn Finding.is_broken(self) -> Bool { @actual > @limit }

// Returns the greatest height at which the footprint would keep this rule, or 0 if there's none.
pub fn Finding.ceiling(self) -> Int { @limit }
