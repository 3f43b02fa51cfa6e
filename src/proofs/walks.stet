part of walks

spec fn are_exits(office: Office, exits: [List<Walkway>]) -> Bool {
  exits.size == office.zones.size and every zone, ways in exits {
    every way in ways {
      office.walkways.has(way) and (way.first == zone or way.second == zone)
    }
  }
}

spec fn is_walked(office: Office, row: [Size?], from: Int, zone: Int) -> Bool {
  0 <= zone < row.size and row[zone] is some(meters) and can_walk(office, from, zone, meters)
}

// If the row has a distance to `here`, its distance to `there` is at most `meters` more.
spec fn allows_for(row: [Size?], here: Size, there: Size, meters: Size) -> Bool {
  max(here, there) < row.size
    and if row[here] is some(near) { row[there] is some(far) and far <= near + meters }
}

spec fn allows_for_every_way(office: Office, row: [Size?]) -> Bool {
  every way in office.walkways {
    allows_for(row, way.first, way.second, way.meters)
      and allows_for(row, way.second, way.first, way.meters)
  }
}

proof fn route_can_be_walked(office: Office, route: Route, from: Int, to: Int) {
  require leads(office, route.ways, from, to)
  claim can_walk(office, from, to, length(route.ways))
}

proof fn staying_put(office: Office, zone: Int) {
  claim can_walk(office, zone, zone, 0)

  route_can_be_walked(office, Route { ways: [] }, zone, zone)
}

proof fn walking_on(office: Office, from: Int, here: Int, walked: Int, way: Walkway, there: Int) {
  require can_walk(office, from, here, walked), office.walkways.has(way)
  require (way.first == here and way.second == there) or (way.second == here and way.first == there)
  claim can_walk(office, from, there, walked + way.meters)

  prove every route: Route {
    if leads(office, route.ways, from, here) and length(route.ways) == walked {
      can_walk(office, from, there, walked + way.meters)
    }
  } by {
    prove (route.ways + [way])[..route.ways.size] == route.ways
    route_can_be_walked(office, Route { ways: route.ways + [way] }, from, there)
  }
}

// If no single walkway is a shortcut, then nor is any route.
proof fn no_route_is_shorter(office: Office, row: [Size?], ways: [Walkway], from: Int, to: Int) {
  require 0 <= from < row.size, row[from] == 0, allows_for_every_way(office, row)
  claim if leads(office, ways, from, to) {
    0 <= to < row.size and row[to] is some(meters) and meters <= length(ways)
  }

  if ways.last() is some(last) {
    no_route_is_shorter(office, row, ways[..ways.size - 1], from, last.first)
    no_route_is_shorter(office, row, ways[..ways.size - 1], from, last.second)
  }
}

proof fn distance_is_right(office: Office, row: [Size?], from: Int, to: Int) {
  require 0 <= from < row.size, row[from] == 0, allows_for_every_way(office, row)
  require 0 <= to < row.size, row[to] is none or is_walked(office, row, from, to)
  claim is_distance(office, from, to, row[to])

  prove every route: Route {
    if leads(office, route.ways, from, to) {
      row[to] is some(meters) and meters <= length(route.ways)
    }
  } by {
    no_route_is_shorter(office, row, route.ways, from, to)
  }
}
