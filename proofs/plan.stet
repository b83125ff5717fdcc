// Why it's enough to compare rectangles two at a time.

part of plan

spec fn is_from(patch: Patch, districts: [District]) -> Bool {
  patch.owner < districts.size
    and patch.index < districts[patch.owner].rects.size
    and patch.rect == districts[patch.owner].rects[patch.index]
}

spec fn has_patch(patches: [Patch], owner: Int, index: Int) -> Bool {
  any patch in patches { patch.owner == owner and patch.index == index }
}

// Each rectangle of each district is there just once.
spec fn are_patches_of(patches: [Patch], districts: [District]) -> Bool {
  (every patch in patches { is_from(patch, districts) })
    and patches.all_distinct(patch => patch)
    and every i in 0..districts.size {
      every j in 0..districts[i].rects.size { has_patch(patches, i, j) }
    }
}

proof fn patches_decide(patches: [Patch], districts: [District]) {
  require are_patches_of(patches, districts)
  claim if every i in 0..patches.size {
    every j in i + 1..patches.size { not patches[i].rect.overlaps(patches[j].rect) }
  } {
    are_apart(districts) and every district in districts { are_disjoint(district.rects) }
  }
}

proof fn all_rects_are_disjoint(zones: [District]) {
  require are_apart(zones), every zone in zones { are_disjoint(zone.rects) }
  claim are_disjoint(rects_of(zones))
  decreases zones.size

  if not zones.is_empty() { all_rects_are_disjoint(zones[..zones.size - 1]) }
}
