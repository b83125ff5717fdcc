// Why it's enough to measure a part at its edges.

part of rules

spec fn corners_keep(
  rule: Rule,
  district: District,
  plot: Plot,
  footprint: Rect,
  height: Int,
  part: Rect,
) -> Bool {
  square_keeps(rule, district, plot, footprint, height, part.west, part.south)
    and square_keeps(rule, district, plot, footprint, height, part.east - 1, part.north - 1)
}

// Whichever boundary a rule is about, one of two opposite corners is the part's nearest square.
proof fn corners_decide(
  rule: Rule,
  district: District,
  plot: Plot,
  footprint: Rect,
  height: Int,
  land: Rect,
  part: Rect,
) {
  require plot.bounds.intersection(district.bounds) == land, footprint.intersection(land) == part
  claim breaks(rule, district, plot, footprint, height)
    == not corners_keep(rule, district, plot, footprint, height, part)
}
