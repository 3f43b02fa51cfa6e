// Looks for a plain reason why an office can have no plan, however long the search.
part proofs/obstacle

import ./office { Need, Office }
import ./plan { is_allowed }
import ./score { Floor }

pub type Obstacle = too_large(team: Size) | needs_move(people: Int)

// No layout at all keeps the rules.
pub spec fn is_hopeless(floor: Floor, max_moved: Size) -> Bool {
  every layout: List<Size> {
    if floor.office.seats_every_team(layout) { not is_allowed(floor, layout, max_moved) }
  }
}

// Says whether a team's `only_in` and `never_in` leave it a zone.
spec fn is_open_to(office: Office, team: Int, zone: Size) -> Bool {
  every need in office.needs {
    (if need is :only_in(named, zones) and named == team { zones.has(zone) })
      and if need is :never_in(named, zones) and named == team { not zones.has(zone) }
  }
}

spec fn is_too_large(office: Office, team: Size) -> Bool {
  team < office.teams.size and every number, zone in office.zones {
    if is_open_to(office, team, number) { zone.desks < office.teams[team].people }
  }
}

// The people in the first `count` teams who may not stay in today's zone.
spec fn leavers(office: Office, count: Int) -> Int {
  if count <= 0 or count > office.teams.size { return 0 }
  team = office.teams[count - 1]
  leavers(office, count - 1)
    + if is_open_to(office, count - 1, team.today) { 0 } else { team.people }
}

fn rules_out(need: Need, team: Size, zone: Size) -> Bool {
  match need {
    :only_in(named, zones) => named == team and not zones.has(zone)
    :never_in(named, zones) => named == team and zones.has(zone)
    :alone(_) | :at_most(_, _, _) | :at_least(_, _, _) => false
  }
}

fn may_use(office: Office, team: Size, zone: Size) -> Bool {
  claim result == is_open_to(office, team, zone)

  not office.needs.any(need => rules_out(need, team, zone))
}

fn fits_somewhere(office: Office, team: Size) -> Bool {
  require team < office.teams.size
  claim result == not is_too_large(office, team)

  for number, zone in office.zones {
    if zone.desks >= office.teams[team].people and may_use(office, team, number) { return true }
  }

  false
}

pub fn find(floor: Floor, max_moved: Size) -> Obstacle? {
  claim if result is not none { is_hopeless(floor, max_moved) }

  // It's the first reason that applies, with the right team or figure.
  spec count = floor.office.teams.size
  claim if result is some(:too_large(team)) {
    is_too_large(floor.office, team)
      and every earlier in 0..team { not is_too_large(floor.office, earlier) }
  } else {
    (every team in 0..count { not is_too_large(floor.office, team) })
      and (result is none) == (leavers(floor.office, count) <= max_moved)
      and if result is some(:needs_move(people)) { people == leavers(floor.office, count) }
  }

  office = floor.office
  for team in 0..office.teams.size {
    if not fits_somewhere(office, team) {
      prove every layout: List<Size> {
        if office.seats_every_team(layout) { not is_allowed(floor, layout, max_moved) }
      } by {
        allowed_layout_fits(floor, layout, max_moved, team)
      }

      return :too_large(team)
    }
  }

  var people = 0
  for number, team in office.teams {
    if not may_use(office, number, team.today) { people += team.people }
  }

  prove every layout: List<Size> {
    if office.seats_every_team(layout) and is_allowed(floor, layout, max_moved) {
      people <= max_moved
    }
  } by {
    leavers_move(floor, layout, count)
  }

  if people > max_moved { :needs_move(people) } else { none }
}
