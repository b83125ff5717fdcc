// What a resident relies on, stated with nothing but calls of `check`.

import ./geometry { Rect }
import ./meaning { Subject, broken_rules, ground_subjects, rule_subjects, subject_of, subjects }
import ./plan { Plan, have_unique_names }
import ./plot { Height, Plot, Proposal }
import ./plotfit { check }
import ./rules { District }

part proofs/proved

// Someone who's told a tallest height can come back with it, or with any lower one, and pass. They
// can't with a greater one, or with any at all if they were told none.
pub proof fn tallest_height_passes(plan: Plan, plot: Plot, asked: Proposal, height: Height) {
  claim check(plan, plot, Proposal { ..asked, height }).violations.is_empty()
    == (check(plan, plot, asked).tallest is some(tallest) and height <= tallest)
}

// Whatever the plan says, nobody is told that they may build on a neighbor's land.
pub proof fn neighbors_are_safe(plan: Plan, plot: Plot, asked: Proposal, neighbor: Rect) {
  require not neighbor.overlaps(plot.bounds), asked.footprint.overlaps(neighbor)
  claim not check(plan, plot, asked).violations.is_empty()
  claim check(plan, plot, asked).tallest is none

  spec x = max(asked.footprint.west, neighbor.west)
  spec y = max(asked.footprint.south, neighbor.south)
  prove asked.footprint.has(x, y) and not plot.bounds.has(x, y)
}

// Nobody is told the same thing twice, not even with other numbers.
pub proof fn nothing_is_listed_twice(plan: Plan, plot: Plot, asked: Proposal) {
  claim check(plan, plot, asked).violations.all_distinct(violation => subject_of(violation))

  subjects_differ(plan, plot, asked)
}
