// The terms in which `trimmed` says which moves it leaves out. They go by whole layouts, where the
// code goes by their scores.
part of needless

// The layout once a team is back in today's zone.
spec fn undone(office: Office, layout: [Size], team: Int) -> [Size] {
  if team < 0 or team >= min(layout.size, office.teams.size) { return layout }
  layout.with_item_at(team, office.teams[team].today)
}

spec fn has_moved(office: Office, layout: [Size], team: Int) -> Bool {
  0 <= team < min(layout.size, office.teams.size) and layout[team] != office.teams[team].today
}

// Says whether the rules let `layout` become `staying`.
spec fn rules_permit(floor: Floor, limits: Limits, layout: [Size], staying: [Size]) -> Bool {
  office = floor.office
  may_stay_broken = limits.min_saving > 0
  is_allowed(floor, staying, limits.max_moved)
    or (may_stay_broken
      and not is_allowed(floor, layout, limits.max_moved)
      and deskless(office, staying, office.zones.size)
        <= deskless(office, layout, office.zones.size)
      and clashes(floor, staying) <= clashes(floor, layout)
      and unmet(floor, staying, office.needs.size) <= unmet(floor, layout, office.needs.size))
}

spec fn is_too_little(saving: Int, people: Int, min_saving: Size) -> Bool {
  saving <= 0 or saving < min_saving * people
}

// Says whether two teams both move for too little. For a single team, `a` and `b` are the same.
spec fn could_stay(floor: Floor, limits: Limits, layout: [Size], a: Int, b: Int) -> Bool {
  office = floor.office
  if not (has_moved(office, layout, a) and has_moved(office, layout, b)) { return false }

  staying = undone(office, undone(office, layout, a), b)
  people = office.teams[a].people + if b == a { 0 } else { office.teams[b].people }
  rules_permit(floor, limits, layout, staying)
    and is_too_little(walking(floor, staying) - walking(floor, layout), people, limits.min_saving)
}

spec fn has_no_needless_single(floor: Floor, limits: Limits, layout: [Size]) -> Bool {
  every team in 0..layout.size { not could_stay(floor, limits, layout, team, team) }
}

// That goes for single moves and for pairs.
pub spec fn has_no_needless_move(floor: Floor, limits: Limits, layout: [Size]) -> Bool {
  every a in 0..layout.size {
    every b in 0..layout.size { not could_stay(floor, limits, layout, a, b) }
  }
}

// Says whether everyone could stay, since all the moves together save too little.
spec fn could_all_stay(floor: Floor, limits: Limits, layout: [Size]) -> Bool {
  today = floor.office.today()
  people = moved(floor.office, layout, layout.size)
  layout != today
    and is_allowed(floor, today, limits.max_moved)
    and is_too_little(walking(floor, today) - walking(floor, layout), people, limits.min_saving)
}

// No move is left to leave out, whether singly, in a pair or with all the others.
pub spec fn is_settled(floor: Floor, limits: Limits, layout: [Size]) -> Bool {
  has_no_needless_move(floor, limits, layout) and not could_all_stay(floor, limits, layout)
}

// Says whether `layout` is `proposed` with some moves left out, which together saved too little.
pub spec fn is_trimmed_from(
  floor: Floor,
  limits: Limits,
  layout: [Size],
  proposed: [Size],
) -> Bool {
  saving = walking(floor, layout) - walking(floor, proposed)
  spared = moved(floor.office, proposed, proposed.size) - moved(floor.office, layout, layout.size)
  floor.office.seats_every_team(layout)
    and layout.size == proposed.size
    and (every team in 0..layout.size {
      layout[team] == proposed[team] or not has_moved(floor.office, layout, team)
    })
    and (layout == proposed
      or (rules_permit(floor, limits, proposed, layout)
        and spared >= 0
        and is_too_little(saving, spared, limits.min_saving)))
}
