import ./samples { random_office }

type Team = Int where 0 <= it < 6
type Zone = Int where 0 <= it < 4

// The costs are borders, since unlike a distance, a zone's border with itself isn't 0.
test "the total equals a recount after each move" (seed: u64, moves: List<(Team, Zone)>) {
  sample = random_office(seed, zone_count: 4, team_count: 6)
  var layout = sample.today()
  var running = RunningTotal(sample.trips, sample.borders, layout)
  for (team, zone) in moves {
    running.record_move(sample.trips, sample.borders, layout, team, zone)
    layout[team] = zone
    expect running.total == score.count_pairs(sample.trips, sample.borders, layout)
  }
}

test "a swap is priced exactly" (seed: u64, a: Team, b: Team) {
  sample = random_office(seed, zone_count: 4, team_count: 6)
  var layout = sample.today()
  running = RunningTotal(sample.trips, sample.borders, layout)
  change = running.change_by_swap(sample.trips, sample.borders, layout, a, b)
  layout.swap(a, b)
  expect running.total + change == score.count_pairs(sample.trips, sample.borders, layout)
}
