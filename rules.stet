// What a plan can ask of a building. A caller fills these in, and measure.stet applies them.

import ./geometry { Length, Rect, SquareCm, max_length }
import ./plot { Boundary }

pub type Percent = Int where 0 <= it <= 100

// A slope's or a pitch's horizontal step, in centimeters.
pub type Run = Int where 1 <= it <= max_length

// A ceiling that starts at height `base` on a boundary of the plot, and goes up by `rise` for each
// `run` away from it. For 45 degrees, the two are equal.
pub data Slope { from: Boundary, base: Length, rise: Length, run: Run }

// The steepest that a roof may be: it goes up by at most `rise` for each `run`.
pub data Pitch { rise: Length, run: Run }

// A limit on the part of a building that's inside a zone or an overlay.
pub type Rule =
  // The building may be this tall at most. With 0, nothing may be built.
  | max_height(Length)
  // The building has to stay under this slope.
  | slope(Slope)
  // The building has to keep at least this far from this boundary of the plot.
  | setback(Boundary, Length)
  // Of the plot's ground in this zone or overlay, this much may be built on, old and new together.
  // A box that stands wholly on old buildings there adds nothing, and so keeps any cap.
  | max_built_area(SquareCm)
  // The same, as a share of that ground.
  | max_coverage(Percent)
  // The eaves may be this high at most, even if no low edge lies in this zone or overlay. A flat
  // top's eaves are at its full height.
  | max_eaves(Length)
  // No face of the roof that's over this zone or overlay may be steeper. A flat top keeps any.
  | max_pitch(Pitch)

pub fn Rule.is_cap(self) -> Bool {
  match self {
    :max_built_area(_) | :max_coverage(_) => true
    :max_height(_) | :slope(_) | :setback(_, _) | :max_eaves(_) | :max_pitch(_) => false
  }
}

// A zone or an overlay. Its ground is what its rectangles cover, and each rule applies to the
// whole.
pub data District { name: Text, rects: List<Rect>, rules: List<Rule> }
