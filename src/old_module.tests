import ./office { Noise }
import ./samples { measured, random_office, row_floor, row_office }

test "Python measures the walks" {
  expect distances(row_office().office()).rows == [[0, 10, 30], [10, 0, 20], [30, 20, 0]]
}

test "Python's distances match Floyd and Warshall's" (seed: u64) {
  sample = random_office(seed, zone_count: 7, team_count: 0)
  var shortest = List.filled_by(7, a => List.filled_by(7, b => if a == b { 0 } else { 1000 }))
  for way in sample.walkways {
    shortest[way.first][way.second] = min(shortest[way.first][way.second], way.meters)
    shortest[way.second][way.first] = shortest[way.first][way.second]
  }

  for via in 0..7 {
    for a in 0..7 {
      for b in 0..7 {
        shortest[a][b] = min(shortest[a][b], shortest[a][via] + shortest[via][b])
      }
    }
  }

  measured = distances(sample)
  for a in 0..7 {
    for b in 0..7 { expect measured.at(a, b) == shortest[a][b] }
  }
}

test "a zone that's cut off is named" {
  var sample = row_office().office()
  sample.walkways.truncate(1)
  expect distances(sample) fails NoRoute { first: "West", second: "East" }
}

test "distances that make no sense are refused" {
  answers: List<List<List<Size?>>> = [[[0, 1]], [[0, 1], [1]], [[0, 1], [2, 0]]]
  Seating.walking_distances.answer_next(answers[each(0..3)])
  expect distances(random_office(1, zone_count: 2, team_count: 0)) fails ModuleFault { .. }
}

test "distances that aren't the shortest walks are refused" {
  answers: List<List<List<Size?>>> = [
    [[0, 10, 31], [10, 0, 20], [31, 20, 0]],      // a long way round
    [[0, 10, 29], [10, 0, 20], [29, 20, 0]],      // a shortcut that isn't there
    [[0, 10, 30], [10, 5, 20], [30, 20, 0]],      // a zone that's 5 meters from itself
    [[0, 0, 0], [0, 0, 0], [0, 0, 0]],            // no walking at all
    [[0, 10, none], [10, 0, 20], [none, 20, 0]],  // a route that was missed
  ]
  Seating.walking_distances.answer_next(answers[each(0..5)])
  expect distances(row_office().office()) fails ModuleFault {
    message: "its distances aren't the shortest walks",
  }
}

test "a made-up distance to a zone that's cut off is refused" {
  var sample = row_office().office()
  sample.walkways.truncate(1)
  Seating.walking_distances.answer_next([[0, 10, 30], [10, 0, 20], [30, 20, 0]])
  expect distances(sample) fails ModuleFault { .. }
}

test "Python swaps Design with Support, if six people may move" {
  expect random_swaps(row_floor(), max_moved: 6, tries: 100, seed: 1) == [0, 2, 1, 2]
  expect random_swaps(row_floor(), max_moved: 5, tries: 100, seed: 1) == [0, 1, 2, 2]
}

test "Python is told who's quiet and who's loud" {
  // With these desks and trips, only the noise keeps Legal from swapping with Design.
  tempting = row_office().with_desks("East", 6)
  for (noise, expected) in [(Noise.quiet, [0, 1, 2, 2]), (:normal, [0, 2, 2, 1])] {
    floor = tempting.with_noise("Legal", noise).floor()
    expect random_swaps(floor, max_moved: 5, tries: 100, seed: 1) == expected
  }
}

test "a layout that loses a team, or makes up a zone, is refused" {
  answers: List<List<Size>> = [[0, 1, 2], [0, 1, 2, 3]]
  Seating.random_swaps.answer_next(answers[each(0..2)])
  expect random_swaps(row_floor(), max_moved: 6, tries: 1, seed: 1) fails ModuleFault { .. }
}
