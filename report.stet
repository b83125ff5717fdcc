// The answer that a resident gets.

import ./geometry { SquareCm }
import ./plot { Height }
import ./rules { Finding }

// One reason why a proposal can't be built.
pub type Violation =
  // This much of the footprint isn't on the plot.
  | off_plot(SquareCm)
  // This much of the footprint is on the plot, but in no zone.
  | unzoned(SquareCm)
  // A rule of a zone or an overlay is broken.
  | broken_rule(Finding)

pub data Report {
  // The proposal passes if there are none.
  violations: List<Violation>,
  // The greatest height at which this footprint passes, or none if it fails at every height.
  tallest: Height?,
}
