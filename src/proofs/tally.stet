part of tally

// A move takes the team's people out of one zone, and puts them in another.
proof fn seated_after_move(office: Office, layout: [Size], team: Size, to: Size, count: Int) {
  require team < layout.size, layout.size == office.teams.size, 0 <= count <= layout.size
  claim every zone: Int {
    people = if team < count { office.teams[team].people } else { 0 }
    office.seated(layout.with_item_at(team, to), zone, count)
      == office.seated(layout, zone, count)
        + (if zone == to { people } else { 0 })
        - (if zone == layout[team] { people } else { 0 })
  }

  if count > 0 { seated_after_move(office, layout, team, to, count - 1) }
}

spec fn shortage_change(office: Office, layout: [Size], zone: Size, gain: Int) -> Int {
  if zone >= office.zones.size { return 0 }
  excess = office.seated(layout, zone, layout.size) - office.zones[zone].desks
  max(excess + gain, 0) - max(excess, 0)
}

// Only those two zones can have a different shortage of desks afterward.
proof fn deskless_after_move(office: Office, layout: [Size], team: Size, to: Size, count: Int) {
  require team < layout.size, layout.size == office.teams.size, 0 <= count <= office.zones.size
  require layout[team] != to
  claim score.deskless(office, layout.with_item_at(team, to), count)
    == score.deskless(office, layout, count)
      + (if to < count {
        shortage_change(office, layout, to, office.teams[team].people)
      } else {
        0
      })
      + (if layout[team] < count {
        shortage_change(office, layout, layout[team], -office.teams[team].people)
      } else {
        0
      })

  seated_after_move(office, layout, team, to, layout.size)
  if count > 0 { deskless_after_move(office, layout, team, to, count - 1) }
}

// A team's people count as moved just while they're away from today's zone.
pub proof fn moved_after_move(office: Office, layout: [Size], team: Size, to: Size, count: Int) {
  require team < layout.size, layout.size == office.teams.size, 0 <= count <= layout.size

  spec mover = office.teams[team]
  claim score.moved(office, layout.with_item_at(team, to), count)
    == score.moved(office, layout, count)
      + (if team < count and to != mover.today { mover.people } else { 0 })
      - (if team < count and layout[team] != mover.today { mover.people } else { 0 })

  if count > 0 { moved_after_move(office, layout, team, to, count - 1) }
}

// A swap is two moves between the same two zones.
proof fn counts_after_swap(office: Office, layout: [Size], a: Size, b: Size) {
  require office.seats_every_team(layout), a < layout.size, b < layout.size, layout[a] != layout[b]

  spec first = office.teams[a]
  spec second = office.teams[b]
  claim score.deskless(office, swapped(layout, a, b), office.zones.size)
    == score.deskless(office, layout, office.zones.size)
      + shortage_change(office, layout, layout[a], second.people - first.people)
      + shortage_change(office, layout, layout[b], first.people - second.people)
  claim score.moved(office, swapped(layout, a, b), layout.size)
    == score.moved(office, layout, layout.size)
      + (if layout[b] == first.today { 0 } else { first.people })
      - (if layout[a] == first.today { 0 } else { first.people })
      + (if layout[a] == second.today { 0 } else { second.people })
      - (if layout[b] == second.today { 0 } else { second.people })

  halfway = layout.with_item_at(a, layout[b])
  seated_after_move(office, layout, a, layout[b], layout.size)
  deskless_after_move(office, layout, a, layout[b], office.zones.size)
  deskless_after_move(office, halfway, b, layout[a], office.zones.size)
  moved_after_move(office, halfway, b, layout[a], layout.size)
}
