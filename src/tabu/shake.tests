import ../office { Team, Walkway }
import ../pair_table { PairTable }
import ../samples { measured, random_office, row_office }

// Zones of 30 desks in a row, and teams that make many trips.
fn roomy_office(seed: u64, zone_count: Size, team_count: Size) -> Office {
  var sample = random_office(seed, zone_count, team_count), rng = random.new(~seed)
  for edit zone in sample.zones { zone.desks = 30 }
  for edit team in sample.teams { team.noise = :normal }
  sample.walkways = List.filled_by(zone_count - 1, at => {
    Walkway { first: at, second: at + 1, meters: rng.between(10, 25) }
  })

  sample
}

// Adds teams that each get new desks, and make this many trips to one of the office's own teams.
fn with_loners(office: Office, seed: u64, count: Size, trips: Size) -> Office {
  known = office.teams.size
  var zones = office.zones, teams = office.teams, all_trips = PairTable(known + count)
  for a in 0..known {
    for b in 0..a { all_trips.set(a, b, office.trips.at(a, b)) }
  }

  var rng = random.new(seed + 1)
  for loner in known..known + count {
    (people, today) = (rng.between(3, 7), rng.below(zones.size))
    teams.push(Team { name: "Loner {loner}", people, noise: :normal, today })
    zones[today].desks += people
    all_trips.set(loner, rng.below(known), trips)
  }

  Office { ..office, zones, teams, trips: all_trips }
}

test "finds the very best layout of each small, roomy office where some teams make few trips" {
  seed = u64(each(0..40))
  sample = roomy_office(seed, zone_count: 4, team_count: 4)
  floor = measured(with_loners(sample, seed, count: 3, trips: Size(seed % 2)))
  max_moved = Size(8 + seed)
  expect found(floor, max_moved, steps: 2000) == optimum(floor, max_moved)
}

// The new teams could all stay where they are, and the others sit as they would without them.
test "adding teams that make few trips, on new desks, doesn't spoil the plan" {
  seed = u64(each(0..20))
  (count, trips) = each((4, 0), (4, 1), (20, 0))
  sample = roomy_office(seed, zone_count: 8, team_count: 8)
  without = search(measured(sample), max_moved: 999, steps: 4000, seed: 1).layout
  floor = measured(with_loners(sample, seed, count, trips))
  spared = floor.recount(without + floor.office.today()[8..])
  expect found(floor, max_moved: 999, steps: 4000) is some(score)
    and score.walking <= spared.walking
}

test "a search that finds no plan doesn't end on a layout that it has just shaken" {
  floor = row_office().need(`{"team": "Legal", "never_in": ["West", "Middle", "East"]}`).floor()
  var state = Search(floor, max_moved: 12, seed: 1)
  for _ in 0..steps_between_shakes { state.step(may_shake: false) }
  expect search(floor, max_moved: 12, steps_between_shakes, seed: 1).layout == state.tally.layout
}

test "a search isn't shaken until it has gone a step for each team without a record" {
  floor = measured(roomy_office(seed: 1, zone_count: 20, team_count: 40))
  var state = Search(floor, max_moved: 999, seed: 1), unshaken = copy state
  while state.steps_without_progress() < 39 {
    state.step()
    unshaken.step(may_shake: false)
    expect state.tally.layout == unshaken.tally.layout
  }
}
