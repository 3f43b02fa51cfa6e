import ./pair_table { PairTable }
import ./samples { measured, random_office, row_floor, with_random_needs }

// Tries every layout, and returns the least walking that keeps the rules, with the fewest moved.
fn optimum(floor: Floor, max_moved: Size) -> Score? {
  zones = floor.office.zones.size
  teams = floor.office.teams.size
  var allowed = List<Score>()
  for digits in 0..zones.pow(teams) {
    counted = floor.recount(List.filled_by(teams, team => Size(digits / zones.pow(team) % zones)))
    if counted.keeps_rules(max_moved) { allowed.push(counted) }
  }

  allowed.min_by(counted => (counted.walking, counted.moved))
}

fn found(floor: Floor, max_moved: Size, steps: Size) -> Score? {
  counted = floor.recount(search(floor, max_moved, steps, seed: 1).layout)
  if counted.keeps_rules(max_moved) { counted } else { none }
}

test "finds the very best layout of each small office that has any" {
  seed = each(0..100)
  floor = measured(random_office(u64(seed), zone_count: 4, team_count: 6))
  max_moved = Size(seed % 25)
  expect found(floor, max_moved, steps: 500) == optimum(floor, max_moved)
}

test "the running score equals a recount at every step" (seed: u64, max_moved: u8) {
  sample = random_office(seed, zone_count: 4, team_count: 8)
  floor = measured(with_random_needs(sample, seed, count: each(0, 8)))
  var state = Search(floor, max_moved, seed)
  for _ in 0..20 {
    state.step()
    expect state.tally.score() == floor.recount(state.tally.layout)
  }
}

test "going back is forbidden, but only briefly" {
  floor = row_floor()
  var state = Search(floor, max_moved: 0, seed: 1)
  state.move(0, 2)
  expect state.is_tabu(0, 0) and not state.is_tabu(0, 1)

  // Going back would mend all three rules.
  for _ in 0..3 {
    state.step()
    expect state.tally.layout[0] != 0
  }

  state.steps_taken = 12
  expect not state.is_tabu(0, 0)
}

test "an office with one zone has nothing to try" {
  floor = measured(random_office(1, zone_count: 1, team_count: 3))
  expect search(floor, max_moved: 9, steps: 500, seed: 1).layout == [0, 0, 0]
}

test "finds the very best layout of each small office with needs that has any" {
  seed = each(0..100)
  var sample = random_office(u64(seed), zone_count: 4, team_count: 6)
  for edit zone in sample.zones { zone.desks += 6 }
  floor = measured(with_random_needs(sample, u64(seed), count: 1 + seed % 4))
  max_moved = Size(5 + seed % 25)
  expect found(floor, max_moved, steps: 500) == optimum(floor, max_moved)
}

// Teams of very different sizes, with few contacts or spare desks.
fn snug_office(seed: u64, zone_count: Size, team_count: Size) -> Office {
  var sample = random_office(seed, zone_count, team_count), rng = random.new(~seed)
  sample.trips = PairTable(team_count)
  for number, edit team in sample.teams {
    team.people = if rng.chance(0.5) { rng.between(1, 10) } else { rng.between(3, 20) }
    team.noise = :normal
    if number > 0 and rng.chance(0.2) {
      sample.trips.set(number, rng.below(number), rng.between(1, 50))
    }
  }

  seated = List.filled_by(zone_count, zone => sample.people_in(sample.today(), zone))
  for number, edit zone in sample.zones { zone.desks = seated[number] + rng.between(0, 8) }
  sample
}

// Sends team 0 to a zone, and tries every two further moves. Returns the fewest people moved by
// those that keep the rules.
fn tightest_limit(floor: Floor, zone: Size) -> Int? {
  var tally = Tally(floor), scores = List<Score>()
  today = floor.office.today()
  zones = floor.office.zones.size
  tally.move(0, zone)
  for a in 1..today.size {
    for to in 0..zones {
      tally.move(a, to)
      scores.push(tally.score())
      for b in 1..a {
        for other in 0..zones {
          if other != today[b] { scores.push(tally.score_after_move(b, other)) }
        }
      }
    }

    tally.move(a, today[a])
  }

  scores.filter(score => score.keeps_rules(score.moved)).map(score => score.moved).min()
}

// Few offices are hard, so this draws many, and stops each search at its first plan.
test "finds a plan for each small office that three moves would mend, at the tightest limit" {
  var missed = List<Int>()
  for seed in 0..2000 {
    var sample = snug_office(u64(seed), zone_count: 6, team_count: 8 + seed % 6)
    zone: Size = (sample.teams[0].today + 1) % 6
    sample.needs.push(:only_in(0, Set.of([zone])))
    floor = measured(sample)
    max_moved = tightest_limit(floor, zone) else continue
    var state = Search(floor, max_moved, seed: 1)
    while state.best is none and state.steps_taken < 5000 { state.step() }
    if state.best is none { missed.push(seed) }
  }

  expect missed == []
}
