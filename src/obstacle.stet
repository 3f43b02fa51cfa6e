// Looks for a plain reason why an office can have no plan, however long the search.
import ./office { Need, Office }
import ./plan { is_allowed }
import ./score { Floor }

pub type Obstacle = too_large(team: Size) | needs_move(people: Int)

// No layout at all keeps the rules.
pub spec fn is_hopeless(floor: Floor, max_moved: Size) -> Bool {
  every layout: List<Size> {
    if floor.office.seats_every_team(layout) { not is_allowed(floor, layout, max_moved) }
  }
}

fn rules_out(need: Need, team: Size, zone: Size) -> Bool {
  match need {
    :only_in(named, zones) => named == team and not zones.has(zone)
    :never_in(named, zones) => named == team and zones.has(zone)
    :alone(_) | :at_most(_, _, _) | :at_least(_, _, _) => false
  }
}

fn may_use(office: Office, team: Size, zone: Size) -> Bool {
  not office.needs.any(need => rules_out(need, team, zone))
}

fn fits_somewhere(office: Office, team: Size) -> Bool {
  for number, zone in office.zones {
    if zone.desks >= office.teams[team].people and may_use(office, team, number) { return true }
  }

  false
}

pub fn find(floor: Floor, max_moved: Size) -> Obstacle? {
  claim if result is not none { is_hopeless(floor, max_moved) }

  office = floor.office
  for team in 0..office.teams.size {
    if not fits_somewhere(office, team) { return :too_large(team) }
  }

  var people = 0
  for number, team in office.teams {
    if not may_use(office, number, team.today) { people += team.people }
  }

  if people > max_moved { :needs_move(people) } else { none }
}
