// Offices that several modules' tests share.
import random
import ./office { Need, Noise, Office, Team, Walkway, Zone }
import ./old_module
import ./pair_table { PairTable }
import ./score { Floor }
import ./sketch { Sketch }

// Three zones in a row. Sales and Support work together, but sit at the two ends. Today's layout
// is [0, 1, 2, 2].
pub fn row_office() -> Sketch {
  sketch.zones([("West", 6), ("Middle", 4), ("East", 5)])
    .in_a_row(meters: [10, 20])
    .border("West", "Middle")
    .border("Middle", "East")
    .team("Sales", 4, "West", :loud)
    .team("Design", 3, "Middle")
    .team("Support", 3, "East")
    .team("Legal", 2, "East", :quiet)
    .contact("Sales", "Support", trips: 5)
    .contact("Sales", "Legal", trips: 1)
}

// Support, or Design, can join Sales without anyone making room.
pub fn row_with_room_by_sales() -> Sketch { row_office().with_desks("West", 7) }

// Support sits with Sales today, where there aren't desks for both.
pub fn row_with_west_overfull() -> Sketch { row_office().with_team_in("Support", "West") }

// Sales sits in the middle today, where it has desks but disturbs Legal.
pub fn row_with_noise_clash() -> Sketch {
  row_office().with_desks("Middle", 7).with_team_in("Sales", "Middle")
}

// There are 10 desks for 12 people, so there's no plan.
pub fn row_with_too_few_desks() -> Sketch { row_office().with_desks("West", 1) }

// One need of each kind for that office. Today's layout meets just the first and the last.
pub const five_needs = `
  {"team": "Legal", "only_in": ["East", "West"]},
  {"team": "Design", "never_in": ["Middle", "West"]},
  {"team": "Support", "alone": true},
  {"between": ["Support", "Sales"], "max_meters": 10},
  {"between": ["Sales", "Legal"], "min_meters": 30}
  `

// Four zones in a row, with these desks and no teams yet. No noise reaches the annex.
pub fn wing(desks: [Size; 4]) -> Sketch {
  [north, middle, south, annex] = desks
  sketch.zones([("North", north), ("Middle", middle), ("South", south), ("Annex", annex)])
    .in_a_row(meters: [10, 15, 20])
    .border("North", "Middle")
    .border("Middle", "South")
}

// Lab has to go south, so Sales has to leave for the north, where there's only room once Apps has
// gone too. Those three moves take 37 people.
pub fn tight_office() -> Sketch {
  sketch.zones([("North", 29), ("South", 26), ("Loft", 15), ("Annex", 24)])
    .walkway("North", "South", meters: 16)
    .walkway("Loft", "Annex", meters: 9)
    .walkway("North", "Loft", meters: 22)
    .walkway("South", "Annex", meters: 19)
    .team("Design", 5, "North")
    .team("Apps", 10, "North")
    .team("Lab", 7, "North")
    .team("Sales", 20, "South")
    .team("Legal", 4, "South")
    .team("Data", 7, "Loft")
    .team("Finance", 10, "Annex")
    .team("Support", 10, "Annex")
    .contact("Apps", "Data", trips: 5)
    .need(`{"team": "Lab", "only_in": ["South"]}`)
}

// Makes up an office. Its layout today may break either rule, and it may have none that doesn't.
pub fn random_office(seed: u64, zone_count: Size, team_count: Size) -> Office {
  var rng = random.new(seed)
  var teams = List<Team>(), trips = PairTable(team_count)
  for team in 0..team_count {
    noise: Noise = match rng.below(6) {
      0 => :quiet
      1 => :loud
      else => :normal
    }

    people = rng.between(1, 6)
    teams.push(Team { name: "Team {team}", people, noise, today: rng.below(zone_count) })
    for other in 0..team {
      if rng.chance(0.5) { trips.set(team, other, rng.between(1, 20)) }
    }
  }

  var zones = List<Zone>(), walkways = List<Walkway>(), borders = PairTable(zone_count)
  for zone in 0..zone_count {
    seated = teams.filter(team => team.today == zone).sum(team => team.people)
    zones.push(Zone { name: "Zone {zone}", desks: max(seated + rng.between(-1, 4), 0) })
    borders.set(zone, zone, 1)
    for _ in 0..min(zone, 2) {
      other = rng.below(zone)
      walkways.push(Walkway { first: zone, second: other, meters: rng.between(0, 30) })
      if rng.chance(0.4) { borders.set(zone, other, 1) }
    }
  }

  Office { zones, teams, walkways, borders, trips }
}

// Gives an office of at least two teams some made-up needs, which may contradict each other.
pub fn with_random_needs(office: Office, seed: u64, count: Size) -> Office {
  var rng = random.new(~seed), needs = List<Need>()
  for _ in 0..count {
    team: Size = rng.below(office.teams.size)
    other: Size = (team + 1 + rng.below(office.teams.size - 1)) % office.teams.size
    zones = Set.of([Size(rng.below(office.zones.size)), Size(rng.below(office.zones.size))])
    meters = max(rng.between(-10, 30), 0)
    needs.push(match rng.below(5) {
      0 => :only_in(team, zones)
      1 => :never_in(team, zones)
      2 => :alone(team)
      3 => :at_most(team, other, meters)
      else => :at_least(team, other, meters)
    })
  }

  Office { ..office, needs }
}

pub fn measured(office: Office) -> Floor { Floor(office, old_module.distances(office)) }

pub fn row_floor() -> Floor { row_office().floor() }
