// What a shortest walk is, and a check that a table of distances holds nothing else.
part proofs/walks

import ./office { Office, Walkway }
import ./pair_table { PairTable }

pub spec data Route { ways: List<Walkway> }

// Says whether someone could follow these walkways, in order, from one zone to another.
pub spec fn leads(office: Office, ways: [Walkway], from: Int, to: Int) -> Bool {
  last = ways.last() else return from == to
  earlier = ways[..ways.size - 1]
  office.walkways.has(last)
    and ((last.second == to and leads(office, earlier, from, last.first))
      or (last.first == to and leads(office, earlier, from, last.second)))
}

pub spec fn length(ways: [Walkway]) -> Int { ways.sum(way => way.meters) }

// Says whether some route is just this long.
pub spec fn can_walk(office: Office, from: Int, to: Int, meters: Int) -> Bool {
  any route: Route {
    leads(office, route.ways, from, to) and length(route.ways) == meters
  }
}

pub spec fn is_shortest(office: Office, from: Int, to: Int, meters: Int) -> Bool {
  opaque
  can_walk(office, from, to, meters) and every route: Route {
    if leads(office, route.ways, from, to) { meters <= length(route.ways) }
  }
}

pub spec fn measures(office: Office, distances: PairTable) -> Bool {
  opaque
  every from in 0..office.zones.size {
    every to in 0..office.zones.size { is_shortest(office, from, to, distances.cell(from, to)) }
  }
}

pub spec fn is_cut_off(office: Office, from: Int, to: Int) -> Bool {
  opaque
  every route: Route { not leads(office, route.ways, from, to) }
}

pub spec fn is_distance(office: Office, from: Int, to: Int, distance: Size?) -> Bool {
  if distance is some(meters) {
    is_shortest(office, from, to, meters)
  } else {
    is_cut_off(office, from, to)
  }
}

// Says whether `rows[from][to]` is always the shortest walk, or none just where there's no route.
// It visits each walkway a few times for each row, which is less work than finding the distances.
pub fn are_shortest(office: Office, rows: [List<Size?>]) -> Bool {
  require rows.size == office.zones.size, rows.all(row => row.size == rows.size)
  claim if result {
    every from in 0..rows.size {
      every to in 0..rows.size { is_distance(office, from, to, rows[from][to]) }
    }
  }

  exits = exits_by_zone(office)
  for from, row in rows {
    if row[from] != 0 or has_shortcut(office, row) { return false }
    if not can_walk_all(office, exits, from, row) { return false }
    prove every to in 0..rows.size { is_distance(office, from, to, row[to]) } by {
      distance_is_right(office, row, from, to)
    }
  }

  true
}

// Says whether a walkway gets to a zone sooner than the row says, or to one that it calls cut off.
fn has_shortcut(office: Office, row: [Size?]) -> Bool {
  require row.size == office.zones.size
  claim result != allows_for_every_way(office, row)

  office.walkways.any(way => match (row[way.first], row[way.second]) {
    (some(first), some(second)) => (first - second).abs() > way.meters
    (none, none) => false
    else => true
  })
}

// Returns the walkways at each zone.
fn exits_by_zone(office: Office) -> List<List<Walkway>> {
  claim are_exits(office, result)

  var exits = List.filled(office.zones.size, List<Walkway>())
  for way in office.walkways {
    exits[way.first].push(way)
    exits[way.second].push(way)
  }

  exits
}

// Says whether each distance in the row is the length of a real route. It has to spread out from
// the start, since two zones that are 0 meters apart could otherwise vouch for each other.
fn can_walk_all(office: Office, exits: [List<Walkway>], from: Size, row: [Size?]) -> Bool {
  require row.size == office.zones.size, from < row.size, row[from] == 0
  proved require are_exits(office, exits)
  claim if result {
    every zone in 0..row.size { row[zone] is none or is_walked(office, row, from, zone) }
  }

  var is_reached = List.filled(row.size, false)
  var waiting: List<Size> = [from]
  is_reached[from] = true
  proof staying_put(office, from)
  while waiting.pop() is some(here) {
    invariant every zone in waiting { is_walked(office, row, from, zone) }
    invariant every zone in 0..row.size {
      if is_reached[zone] { is_walked(office, row, from, zone) }
    }

    walked = row[here] else panic("only a zone that has a distance is reached")
    for way in exits[here] {
      there = if way.first == here { way.second } else { way.first }
      if not is_reached[there] and row[there] is some(meters) and meters == walked + way.meters {
        proof walking_on(office, from, here, walked, way, there)
        is_reached[there] = true
        waiting.push(there)
      }
    }
  }

  every zone in 0..row.size { is_reached[zone] or row[zone] is none }
}
