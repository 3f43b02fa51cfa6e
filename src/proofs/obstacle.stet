part of obstacle

// A zone holds at least the people of each team in it.
proof fn team_is_seated(office: Office, layout: [Size], team: Size, count: Int) {
  require team < layout.size, layout.size == office.teams.size, 0 <= count <= layout.size
  claim office.seated(layout, layout[team], count)
    >= if team < count { office.teams[team].people } else { 0 }

  if count > 0 { team_is_seated(office, layout, team, count - 1) }
}

// An allowed layout gives a team a zone that it may use, and that seats it.
proof fn allowed_layout_fits(floor: Floor, layout: [Size], max_moved: Size, team: Size) {
  require team < floor.office.teams.size
  claim if floor.office.seats_every_team(layout) and is_allowed(floor, layout, max_moved) {
    not is_too_large(floor.office, team)
  }

  if floor.office.seats_every_team(layout) and is_allowed(floor, layout, max_moved) {
    team_is_seated(floor.office, layout, team, layout.size)
  }
}

// A layout that meets the needs moves each team that has to leave.
proof fn leavers_move(floor: Floor, layout: [Size], count: Int) {
  require 0 <= count <= floor.office.teams.size
  claim if floor.office.seats_every_team(layout)
      and plan.meets_needs(floor, layout, floor.office.needs.size) {
    score.moved(floor.office, layout, count) >= leavers(floor.office, count)
  }

  if count > 0 { leavers_move(floor, layout, count - 1) }
}
