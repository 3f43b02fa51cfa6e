// A move is *needless* if the team could stay in today's zone, with every rule kept and no more
// walking. On a full floor two teams can often only stay together, so pairs count too.
import ./office { Office }
import ./plan { is_allowed }
import ./score { Floor, pair_total }

// The layout once a team is back in today's zone.
spec fn undone(office: Office, layout: [Size], team: Int) -> [Size] {
  if team < 0 or team >= min(layout.size, office.teams.size) { return layout }
  layout.with_item_at(team, office.teams[team].today)
}

spec fn has_moved(office: Office, layout: [Size], team: Int) -> Bool {
  0 <= team < min(layout.size, office.teams.size) and layout[team] != office.teams[team].today
}

spec fn walking(floor: Floor, layout: [Size]) -> Int {
  pair_total(floor.office.trips, floor.distances, layout, layout.size)
}

// Says whether two teams both move for nothing. For one team alone, `a` and `b` are the same.
spec fn could_stay(floor: Floor, max_moved: Size, layout: [Size], a: Int, b: Int) -> Bool {
  office = floor.office
  staying = undone(office, undone(office, layout, a), b)
  has_moved(office, layout, a)
    and has_moved(office, layout, b)
    and is_allowed(office, staying, max_moved)
    and walking(floor, staying) <= walking(floor, layout)
}

pub spec fn has_none(floor: Floor, max_moved: Size, layout: [Size]) -> Bool {
  every a in 0..layout.size {
    every b in 0..layout.size { not could_stay(floor, max_moved, layout, a, b) }
  }
}
