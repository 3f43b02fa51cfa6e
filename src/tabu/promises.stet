// The terms in which `search` says how good its answer is.
part of tabu

// Says whether `layout` keeps the rules, and `other` has neither less walking, nor the same walking
// with fewer people moved. A layout that breaks a rule is no rival to any.
pub spec fn is_as_good(floor: Floor, max_moved: Size, layout: [Size], other: [Size]) -> Bool {
  office = floor.office
  extra_walking = walking(floor, layout) - walking(floor, other)
  extra_moved = moved(office, layout, layout.size) - moved(office, other, other.size)
  if is_allowed(floor, other, max_moved) {
    is_allowed(floor, layout, max_moved)
      and (extra_walking < 0 or (extra_walking == 0 and extra_moved <= 0))
  }
}

// The same, of `start` and of each layout that's one move or swap away from it.
pub spec fn is_best_around(floor: Floor, max_moved: Size, layout: [Size], start: [Size]) -> Bool {
  is_as_good(floor, max_moved, layout, start) and every a in 0..start.size {
    (every zone in 0..floor.office.zones.size {
      is_as_good(floor, max_moved, layout, start.with_item_at(a, zone))
    }) and every b in 0..a { is_as_good(floor, max_moved, layout, swapped(start, a, b)) }
  }
}
