// Compiles zones and overlays into a plan.

import ./coverage { covered_squares, disjoint_areas_add_up, full_area_means_no_gap }
import ./geometry { Length, Rect, SquareCm }
import ./rules { District }

// Why a plan was refused.
pub type PlanError =
  // Two zones or overlays have this name, so a violation couldn't say which was meant.
  | duplicate_name(Text)
  // This zone has no `max_height`, so there might be no tallest building in it.
  | no_height_limit(Text)
  // These two zones share ground. Rules that apply on top of a zone belong in an overlay.
  | zones_overlap(Text, Text)

PlanError is Shown {
  fn text(self) -> Text {
    match self {
      :duplicate_name(name) => "the name {name} is used twice"
      :no_height_limit(zone) => "zone {zone} has no height limit"
      :zones_overlap(first, second) => "zones {first} and {second} overlap"
    }
  }
}

// A compiled plan. It never changes, so threads can share it.
pub type Plan { pub readonly zones: List<District>, pub readonly overlays: List<District> }
  claim have_unique_names(@zones + @overlays)
  claim are_disjoint(@zones)
  claim every zone in @zones { has_height_limit(zone) }

spec fn are_disjoint(zones: [District]) -> Bool {
  every i in 0..zones.size {
    every j in 0..zones.size { i == j or not zones[i].bounds.overlaps(zones[j].bounds) }
  }
}

pub spec fn have_unique_names(districts: [District]) -> Bool {
  opaque

  every i in 0..districts.size {
    every j in 0..i { districts[i].name != districts[j].name }
  }
}

spec fn is_used_twice(name: Text, districts: [District]) -> Bool {
  any i in 0..districts.size {
    any j in 0..i { districts[i].name == name and districts[j].name == name }
  }
}

spec fn name_an_overlap(first: Text, second: Text, zones: [District]) -> Bool {
  first != second and any a in zones {
    any b in zones {
      a.name == first and b.name == second and a.bounds.overlaps(b.bounds)
    }
  }
}

// Compiles a plan. Zones divide up the land, and each needs a height limit. Overlays may lie across
// zones and each other, and add their rules to whatever is under them.
export fn Plan.compile(zones: [District], overlays: [District]) -> Plan fails PlanError {
  claim terminates
  claim succeeds
    == (have_unique_names(zones + overlays)
      and are_disjoint(zones)
      and every zone in zones { has_height_limit(zone) })
  claim if succeeds {
    identical(result.zones, zones) and identical(result.overlays, overlays)
  }

  // The reason that's given is true of the zones or overlays that it names.
  claim if fails :duplicate_name(name) { is_used_twice(name, zones + overlays) }
  claim if fails :no_height_limit(name) {
    any zone in zones { zone.name == name and not has_height_limit(zone) }
  }

  claim if fails :zones_overlap(first, second) { name_an_overlap(first, second, zones) }

  refuse_duplicate_names(zones + overlays)
  if zones.first_where(zone => not has_height_limit(zone)) is some(zone) {
    fail :no_height_limit(zone.name)
  }

  refuse_overlaps(zones)
  Plan { zones, overlays }
}

// Returns how much of `site` is in a zone. Zones don't overlap, so their shares just add up.
pub fn Plan.zoned_area(self, site: Rect) -> SquareCm {
  claim result == covered_squares(site, @zones.map(zone => zone.bounds))

  proof disjoint_areas_add_up(site, @zones.map(zone => zone.bounds))
  proof full_area_means_no_gap(site, @zones.map(zone => zone.bounds))
  prove 0 <= @zones.sum(zone => zone.bounds.shared_area(site)) <= site.area()

  var area = 0
  for at, zone in @zones {
    // No running total is more than the site's area, so none overflows.
    invariant area == @zones[..at].sum(done => done.bounds.shared_area(site))

    prove @zones[..at + 1].sum(done => done.bounds.shared_area(site)) <= site.area()

    area += zone.bounds.shared_area(site)
  }

  area
}

fn refuse_duplicate_names(districts: [District]) fails PlanError {
  claim succeeds == have_unique_names(districts)
  claim succeeds or fails :duplicate_name(_)
  claim if fails :duplicate_name(name) { is_used_twice(name, districts) }

  var names = Set<Text>()
  for at, district in districts {
    invariant every name: Text {
      names.has(name) == any i in 0..at { districts[i].name == name }
    }

    if names.has(district.name) { fail :duplicate_name(district.name) }
    names.add(district.name)
  }
}

fn has_height_limit(zone: District) -> Bool {
  claim result == any limit: Length { zone.rules.has(:max_height(limit)) }

  zone.rules.any(rule => rule is :max_height(_))
}

// Goes from west to east, so that a zone is only compared with those that start before it ends.
fn refuse_overlaps(zones: [District]) fails PlanError {
  proved require have_unique_names(zones)
  claim succeeds == are_disjoint(zones)
  claim succeeds or fails :zones_overlap(_, _)
  claim if fails :zones_overlap(first, second) { name_an_overlap(first, second, zones) }

  from_west = zones.sorted_by(zone => zone.bounds.west)
  for at, zone in from_west {
    invariant every i in 0..at {
      every j in i + 1..from_west.size { not from_west[i].bounds.overlaps(from_west[j].bounds) }
    }

    for next in at + 1..from_west.size {
      other = from_west[next]
      if other.bounds.west >= zone.bounds.east { break }
      if other.bounds.overlaps(zone.bounds) { fail :zones_overlap(zone.name, other.name) }
    }
  }
}
