import ./samples { measured, random_office, with_random_needs }

type Team = Int where 0 <= it < 8
type Zone = Int where 0 <= it < 4

fn random_floor(seed: u64, need_count: Size) -> Floor {
  measured(with_random_needs(random_office(seed, zone_count: 4, team_count: 8), seed, need_count))
}

test "each move is scored ahead as a recount scores it" (seed: u64, moves: List<(Team, Zone)>) {
  floor = random_floor(seed, need_count: each(0, 12))
  var tally = Tally(floor)
  for (team, zone) in moves {
    if tally.layout[team] == zone { continue }
    predicted = tally.score_after_move(team, zone)
    tally.move(team, zone)
    expect predicted == floor.recount(tally.layout)
    expect tally.score() == predicted
  }
}

test "each swap is scored ahead as a recount scores it" (seed: u64, swaps: List<(Team, Team)>) {
  floor = random_floor(seed, need_count: each(0, 12))
  var tally = Tally(floor)
  for (a, b) in swaps {
    (here, there) = (tally.layout[a], tally.layout[b])
    if here == there { continue }
    predicted = tally.score_after_swap(a, b)
    tally.move(a, there)
    tally.move(b, here)
    expect predicted == floor.recount(tally.layout)
    expect tally.score() == predicted
  }
}
