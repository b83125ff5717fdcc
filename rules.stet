// What a plan can ask of a building, and how a building measures up to it.

import ./geometry { Length, Rect, max_length }
import ./plot { Boundary, Height, Plot }

// A slope's horizontal step, in centimeters.
pub type Run = Int where 1 <= it <= max_length

// A ceiling that starts at height `base` on a boundary of the plot, and goes up by `rise` for each
// `run` away from it. For 45 degrees, the two are equal.
pub data Slope { from: Boundary, base: Length, rise: Length, run: Run }

// A limit on the part of a building that's inside a zone or an overlay.
pub type Rule =
  // The building may be this tall at most. With 0, nothing may be built.
  | max_height(Length)
  // The building has to stay under this slope.
  | slope(Slope)
  // The building has to keep at least this far from this boundary of the plot.
  | setback(Boundary, Length)

// A zone or an overlay: a piece of the map, and the rules that apply on it.
pub data District { name: Text, bounds: Rect, rules: List<Rule> }

// One rule, held against the part of a proposal that it applies to.
pub data Finding {
  // The name of the zone or overlay that has the rule.
  district: Text,
  rule: Rule,
  // The part of the footprint that's on the plot and in that zone or overlay.
  part: Rect,
  // What the rule comes to on that part: the greatest height or the least distance, in centimeters.
  limit: Int,
  // What the proposal has, in the same unit.
  actual: Int,
}

// Measures a box against one of a district's rules. `part` has to be inside the district and the
// plot.
pub fn measure(rule: Rule, district: District, plot: Plot, part: Rect, height: Height) -> Finding {
  (limit, actual) = match rule {
    :max_height(limit) => (limit, height)
    :slope(slope) => (slope.height_at(plot.distance(slope.from, part)), height)
    :setback(boundary, least) => (least, plot.distance(boundary, part))
  }

  Finding { district: district.name, rule, part, limit, actual }
}

// Rounds down, since a box of the next whole height would stick through the slope.
fn Slope.height_at(self, distance: Int) -> Int { @base + distance * @rise / @run }

pub fn Finding.is_broken(self) -> Bool {
  match @rule {
    :max_height(_) | :slope(_) => @actual > @limit
    :setback(_, _) => @actual < @limit
  }
}

// Returns the greatest height at which the footprint would keep this rule, or 0 if there's none.
pub fn Finding.ceiling(self) -> Int {
  match @rule {
    :max_height(_) | :slope(_) => @limit
    :setback(_, _) => if @is_broken() { 0 } else { max_length }
  }
}
