// Offices that several modules' tests share.
import random
import ./office { Need, Noise, Office, Team, Walkway, Zone }
import ./office_file
import ./old_module
import ./pair_table { PairTable }
import ./score { Floor }

// Three zones in a row. Sales and Support work together, but sit at the two ends.
pub const row_office = `
  {
    "zones": [
      {"name": "West", "desks": 6}, {"name": "Middle", "desks": 4}, {"name": "East", "desks": 5}
    ],
    "walkways": [
      {"between": ["West", "Middle"], "meters": 10}, {"between": ["Middle", "East"], "meters": 20}
    ],
    "borders": [["West", "Middle"], ["Middle", "East"]],
    "teams": [
      {"name": "Sales", "people": 4, "zone": "West", "noise": "loud"},
      {"name": "Design", "people": 3, "zone": "Middle"},
      {"name": "Support", "people": 3, "zone": "East"},
      {"name": "Legal", "people": 2, "zone": "East", "noise": "quiet"}
    ],
    "contacts": [
      {"between": ["Sales", "Support"], "trips": 5}, {"between": ["Sales", "Legal"], "trips": 1}
    ]
  }
  `

// The same office, with these entries as its needs.
pub fn row_office_with(needs: Str) -> Text {
  row_office.replace(`"contacts":`, "\"needs\": [{needs}], \"contacts\":")
}

// One need of each kind for that office. Today's layout meets just the first and the last.
pub const five_needs = `
  {"team": "Legal", "only_in": ["East", "West"]},
  {"team": "Design", "never_in": ["Middle", "West"]},
  {"team": "Support", "alone": true},
  {"between": ["Support", "Sales"], "max_meters": 10},
  {"between": ["Sales", "Legal"], "min_meters": 30}
  `

// Makes up an office. Its layout today may break either rule, and it may have none that doesn't.
pub fn random_office(seed: u64, zone_count: Size, team_count: Size) -> Office {
  var rng = random.new(seed)
  var teams = List<Team>(), trips = PairTable(team_count)
  for team in 0..team_count {
    noise: Noise = match rng.below(6) {
      0 => :quiet
      1 => :loud
      else => :normal
    }

    people = rng.between(1, 6)
    teams.push(Team { name: "Team {team}", people, noise, today: rng.below(zone_count) })
    for other in 0..team {
      if rng.chance(0.5) { trips.set(team, other, rng.between(1, 20)) }
    }
  }

  var zones = List<Zone>(), walkways = List<Walkway>(), borders = PairTable(zone_count)
  for zone in 0..zone_count {
    seated = teams.filter(team => team.today == zone).sum(team => team.people)
    zones.push(Zone { name: "Zone {zone}", desks: max(seated + rng.between(-1, 4), 0) })
    borders.set(zone, zone, 1)
    for _ in 0..min(zone, 2) {
      other = rng.below(zone)
      walkways.push(Walkway { first: zone, second: other, meters: rng.between(0, 30) })
      if rng.chance(0.4) { borders.set(zone, other, 1) }
    }
  }

  Office { zones, teams, walkways, borders, trips }
}

// Gives an office of at least two teams some made-up needs, which may contradict each other.
pub fn with_random_needs(office: Office, seed: u64, count: Size) -> Office {
  var rng = random.new(~seed), needs = List<Need>()
  for _ in 0..count {
    team: Size = rng.below(office.teams.size)
    other: Size = (team + 1 + rng.below(office.teams.size - 1)) % office.teams.size
    zones = Set.of([Size(rng.below(office.zones.size)), Size(rng.below(office.zones.size))])
    meters = max(rng.between(-10, 30), 0)
    needs.push(match rng.below(5) {
      0 => :only_in(team, zones)
      1 => :never_in(team, zones)
      2 => :alone(team)
      3 => :at_most(team, other, meters)
      else => :at_least(team, other, meters)
    })
  }

  Office { ..office, needs }
}

pub fn measured(office: Office) -> Floor { Floor(office, old_module.distances(office)) }

pub fn row_floor() -> Floor { measured(office_file.parse(row_office)) }

pub fn row_floor_with(needs: Str) -> Floor { measured(office_file.parse(row_office_with(needs))) }
