// A move is *needless* if the team could stay in today's zone, with every rule kept and no more
// walking. On a full floor two teams can often only stay together, so pairs count too.
import ./office { Office }
import ./plan { is_allowed }
import ./score as scoring { Floor, pair_total }
import ./tally { Tally }

// The layout once a team is back in today's zone.
spec fn undone(office: Office, layout: [Size], team: Int) -> [Size] {
  if team < 0 or team >= min(layout.size, office.teams.size) { return layout }
  layout.with_item_at(team, office.teams[team].today)
}

spec fn has_moved(office: Office, layout: [Size], team: Int) -> Bool {
  0 <= team < min(layout.size, office.teams.size) and layout[team] != office.teams[team].today
}

spec fn walking(floor: Floor, layout: [Size]) -> Int {
  pair_total(floor.office.trips, floor.distances, layout, layout.size)
}

// Says whether two teams both move for nothing. For one team alone, `a` and `b` are the same.
spec fn could_stay(floor: Floor, max_moved: Size, layout: [Size], a: Int, b: Int) -> Bool {
  office = floor.office
  staying = undone(office, undone(office, layout, a), b)
  has_moved(office, layout, a)
    and has_moved(office, layout, b)
    and is_allowed(floor, staying, max_moved)
    and walking(floor, staying) <= walking(floor, layout)
}

pub spec fn has_none(floor: Floor, max_moved: Size, layout: [Size]) -> Bool {
  every a in 0..layout.size {
    every b in 0..layout.size { not could_stay(floor, max_moved, layout, a, b) }
  }
}

// Says whether `layout` is `proposed` with some moves left out, and is no worse for that.
pub spec fn is_trimmed_from(
  floor: Floor,
  max_moved: Size,
  layout: [Size],
  proposed: [Size],
) -> Bool {
  floor.office.seats_every_team(layout)
    and layout.size == proposed.size
    and (every team in 0..layout.size {
      layout[team] == proposed[team] or not has_moved(floor.office, layout, team)
    })
    and (layout == proposed
      or (is_allowed(floor, layout, max_moved)
        and walking(floor, layout) <= walking(floor, proposed)))
}

// Leaves a team in today's zone if it could stay there, alone or with one other team that then
// stays too. Says whether it did.
fn try_staying(edit tally: Tally, max_moved: Size, a: Size) -> Bool {
  require a < tally.layout.size
  claim identical(tally.floor, old tally.floor)
  claim is_trimmed_from(tally.floor, max_moved, tally.layout, old tally.layout)
  claim if not result {
    tally.layout == old tally.layout and every b in 0..tally.layout.size {
      not could_stay(tally.floor, max_moved, tally.layout, a, b)
    }
  }

  proposed = tally.layout[a]
  today = tally.floor.office.teams[a].today
  if proposed == today { return false }

  most_walking = tally.score().walking
  tally.move(a, today)
  for b in 0..tally.layout.size {
    other_today = tally.floor.office.teams[b].today
    if b != a and tally.layout[b] == other_today { continue }
    score = if b == a { tally.score() } else { tally.score_after_move(b, other_today) }
    proof plan.score_tells_what_is_allowed(
      tally.floor,
      undone(tally.floor.office, tally.layout, b),
      score,
      max_moved,
    )
    if score.keeps_rules(max_moved) and score.walking <= most_walking {
      tally.move(b, other_today)
      return true
    }
  }

  tally.move(a, proposed)
  false
}

// Returns a search's layout without its needless moves.
pub fn trimmed(floor: Floor, max_moved: Size, proposed: [Size]) -> List<Size> {
  require floor.office.seats_every_team(proposed)
  claim has_none(floor, max_moved, result) and is_trimmed_from(floor, max_moved, result, proposed)

  var tally = Tally(floor)
  for team, zone in proposed {
    invariant every done in 0..team { tally.layout[done] == proposed[done] }

    tally.move(team, zone)
  }

  // A team that stays frees desks elsewhere, which may let one that was tried earlier stay too.
  loop {
    // Each team that stays leaves the layout no worse, so any number of them do.
    invariant is_trimmed_from(floor, max_moved, tally.layout, proposed)

    var is_settled = true
    for team in 0..proposed.size {
      invariant if is_settled {
        every a in 0..team {
          every b in 0..proposed.size { not could_stay(floor, max_moved, tally.layout, a, b) }
        }
      }

      if try_staying(edit tally, max_moved, team) { is_settled = false }
    }

    if is_settled { return tally.layout }
  }
}
