// Compiles zones and overlays into a plan.

import ./coverage { are_disjoint, covered_squares, disjoint_area }
import ./geometry { Length, Rect, SquareCm }
import ./rules { District }

part proofs/plan

// Why a plan was refused.
pub type PlanError =
  // Two zones or overlays have this name, so a violation couldn't say which was meant.
  | duplicate_name(Text)
  // This zone has no `max_height`, so there might be no tallest building in it.
  | no_height_limit(Text)
  // These two zones share ground. Rules that apply on top of a zone belong in an overlay.
  | zones_overlap(Text, Text)
  // This zone or overlay has no ground, so its rules would never apply.
  | no_rectangles(Text)
  // Two rectangles of this zone or overlay share ground.
  | overlaps_itself(Text)

PlanError is Shown {
  fn text(self) -> Text {
    match self {
      :duplicate_name(name) => "the name {name} is used twice"
      :no_height_limit(zone) => "zone {zone} has no height limit"
      :zones_overlap(first, second) => "zones {first} and {second} overlap"
      :no_rectangles(name) => "{name} has no rectangles"
      :overlaps_itself(name) => "{name} overlaps itself"
    }
  }
}

// A compiled plan. It never changes, so threads can share it.
pub type Plan {
  pub readonly zones: List<District>,
  pub readonly overlays: List<District>,
  // The rectangles of all the zones.
  zoned: List<Rect>,
}
  claim have_unique_names(@zones + @overlays)
  claim every district in @zones + @overlays { are_disjoint(district.rects) }
  claim @zoned == rects_of(@zones) and are_disjoint(@zoned)
  claim every zone in @zones { has_height_limit(zone) }

pub spec fn rects_of(districts: [District]) -> [Rect] {
  districts.flat_map(district => district.rects)
}

spec fn share_ground(a: District, b: District) -> Bool {
  any one in a.rects {
    any other in b.rects { one.overlaps(other) }
  }
}

spec fn are_apart(zones: [District]) -> Bool {
  every i in 0..zones.size {
    every j in 0..zones.size { i == j or not share_ground(zones[i], zones[j]) }
  }
}

pub spec fn have_unique_names(districts: [District]) -> Bool {
  opaque

  every i in 0..districts.size {
    every j in 0..i { districts[i].name != districts[j].name }
  }
}

spec fn is_used_twice(name: Text, districts: [District]) -> Bool {
  any i in 0..districts.size {
    any j in 0..i { districts[i].name == name and districts[j].name == name }
  }
}

spec fn name_an_overlap(first: Text, second: Text, zones: [District]) -> Bool {
  first != second and any a in zones {
    any b in zones { a.name == first and b.name == second and share_ground(a, b) }
  }
}

spec fn name_a_self_overlap(name: Text, districts: [District]) -> Bool {
  any district in districts { district.name == name and not are_disjoint(district.rects) }
}

// Compiles a plan. Zones divide up the land, and each needs a height limit. Overlays may lie across
// zones and each other, and add their rules to whatever is under them.
export fn Plan.compile(zones: [District], overlays: [District]) -> Plan fails PlanError {
  claim terminates
  claim succeeds
    == (have_unique_names(zones + overlays)
      and (every district in zones + overlays {
        not district.rects.is_empty() and are_disjoint(district.rects)
      })
      and are_apart(zones)
      and every zone in zones { has_height_limit(zone) })
  claim if succeeds {
    identical(result.zones, zones) and identical(result.overlays, overlays)
  }

  // The reason that's given is true of the zones or overlays that it names.
  claim if fails :duplicate_name(name) { is_used_twice(name, zones + overlays) }
  claim if fails :no_height_limit(name) {
    any zone in zones { zone.name == name and not has_height_limit(zone) }
  }

  claim if fails :zones_overlap(first, second) { name_an_overlap(first, second, zones) }
  claim if fails :no_rectangles(name) {
    any district in zones + overlays { district.name == name and district.rects.is_empty() }
  }

  claim if fails :overlaps_itself(name) { name_a_self_overlap(name, zones + overlays) }

  districts = zones + overlays
  refuse_duplicate_names(districts)
  if districts.first_where(district => district.rects.is_empty()) is some(district) {
    fail :no_rectangles(district.name)
  }

  if zones.first_where(zone => not has_height_limit(zone)) is some(zone) {
    fail :no_height_limit(zone.name)
  }

  refuse_overlaps(zones)

  // Overlays may overlap each other, so each is looked at alone.
  for at in 0..overlays.size { refuse_overlaps(overlays[at..at + 1]) }

  proof all_rects_are_disjoint(zones)
  Plan { zones, overlays, zoned: zones.flat_map(zone => zone.rects) }
}

// Returns how much of `site` is in a zone.
pub fn Plan.zoned_area(self, site: Rect) -> SquareCm {
  claim result == covered_squares(site, rects_of(@zones))

  disjoint_area(site, @zoned)
}

fn refuse_duplicate_names(districts: [District]) fails PlanError {
  claim succeeds == have_unique_names(districts)
  claim succeeds or fails :duplicate_name(_)
  claim if fails :duplicate_name(name) { is_used_twice(name, districts) }

  var names = Set<Text>()
  for at, district in districts {
    invariant every name: Text {
      names.has(name) == any i in 0..at { districts[i].name == name }
    }

    if names.has(district.name) { fail :duplicate_name(district.name) }
    names.add(district.name)
  }
}

fn has_height_limit(zone: District) -> Bool {
  claim result == any limit: Length { zone.rules.has(:max_height(limit)) }

  zone.rules.any(rule => rule is :max_height(_))
}

// One rectangle of a list of districts, and where it's from: `districts[owner].rects[index]`.
type Patch { rect: Rect, owner: Size, index: Size }

fn patches_of(districts: [District]) -> List<Patch> {
  claim are_patches_of(result, districts)

  var patches = List<Patch>()
  for owner, district in districts {
    invariant patches.all_distinct(patch => patch)

    for index, rect in district.rects {
      invariant every patch in patches {
        is_from(patch, districts)
          and (patch.owner < owner or (patch.owner == owner and patch.index < index))
      }

      invariant every i in 0..owner {
        every j in 0..districts[i].rects.size { has_patch(patches, i, j) }
      }

      patches.push(Patch { rect, owner, index })
    }
  }

  patches
}

// Goes from west to east, so that a rectangle is only compared with those that start before it
// ends.
fn refuse_overlaps(districts: [District]) fails PlanError {
  proved require have_unique_names(districts)
  claim succeeds
    == (are_apart(districts) and every district in districts { are_disjoint(district.rects) })
  claim succeeds or fails :zones_overlap(_, _) or fails :overlaps_itself(_)
  claim if fails :zones_overlap(first, second) { name_an_overlap(first, second, districts) }
  claim if fails :overlaps_itself(name) { name_a_self_overlap(name, districts) }

  from_west = patches_of(districts).sorted_by(patch => patch.rect.west)
  proof patches_decide(from_west, districts)
  for at, patch in from_west {
    invariant every i in 0..at {
      every j in i + 1..from_west.size { not from_west[i].rect.overlaps(from_west[j].rect) }
    }

    for next in at + 1..from_west.size {
      other = from_west[next]
      if other.rect.west >= patch.rect.east { break }
      if other.rect.overlaps(patch.rect) {
        name = districts[patch.owner].name
        if other.owner == patch.owner { fail :overlaps_itself(name) }
        fail :zones_overlap(name, districts[other.owner].name)
      }
    }
  }
}
