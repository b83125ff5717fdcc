// The answer that a resident gets.

import ./geometry { Length, Rect, SquareCm }
import ./measure { Finding }
import ./plot { Boundary, Height }
import ./roof { Roof }

// One reason why a proposal can't be built.
pub type Violation =
  // This much of the footprint isn't on the plot.
  | off_plot(SquareCm)
  // This much of the footprint is on the plot, but in no zone.
  | unzoned(SquareCm)
  // A rule of a zone or an overlay is broken.
  | broken_rule(Finding)

pub Violation is Shown {
  fn text(self) -> Text {
    match self {
      :off_plot(area) => "{square_meters(area)} of the footprint is off the plot"
      :unzoned(area) => "{square_meters(area)} of the footprint is in no zone"
      :broken_rule(finding) => "{finding.district}: {explain(finding)}"
    }
  }
}

pub data Report {
  // The proposal passes if there are none.
  violations: List<Violation>,
  // The greatest height at which this footprint passes with the same ridge and rise, or none if it
  // fails at every height that leaves 1 cm of wall.
  tallest: Height?,
  // Where the box could go, if it breaks setbacks from just one boundary and is otherwise at most
  // too tall. There's none for a new story, or if the box would overlap a building there, or fail
  // at every height.
  suggestion: Suggestion? = none,
}

// The same box, moved straight away from a boundary that it was too close to.
pub data Suggestion {
  boundary: Boundary,
  // How far it was moved: the fewest centimeters after which it breaks no setback from there.
  distance: Length,
  footprint: Rect,
  roof: Roof?,
  // The greatest height at which it passes there. That may be more or less than was asked for.
  tallest: Height,
}

fn explain(finding: Finding) -> Text {
  (limit, actual) = (finding.limit, finding.actual)
  match finding.rule {
    :max_height(_) => "{meters(actual)} tall, but the limit is {meters(limit)}"
    :slope(slope) => "{meters(actual)} tall, but the slope from the {slope.from.name} boundary allows {meters(limit)}"
    :setback(boundary, _) =>
      "{meters(actual)} from the {boundary.name} boundary, but {meters(limit)} is required"
    :max_built_area(_) => "{square_meters(actual)} built on, but the cap is {square_meters(limit)}"
    :max_coverage(percent) =>
      "{square_meters(actual)} built on, but the cap of {percent}% is {square_meters(limit)}"
    :max_eaves(_) => "eaves at {meters(actual)}, but the limit is {meters(limit)}"
    :max_pitch(_) => "the roof rises {meters(actual)}, but the pitch limit allows {meters(limit)}"
  }
}

fn meters(cm: Int) -> Text { "{cm / 100}.{(cm % 100).zero_pad(2)} m" }

// Nothing is rounded, or an area that's just over its cap would look the same as the cap.
fn square_meters(square_cm: Int) -> Text {
  whole = square_cm / 10_000
  rest = square_cm % 10_000
  if rest == 0 { "{whole} m²" } else { "{whole}.{rest.zero_pad(4)} m²" }
}
