import ./samples { row_office }

// Floyd and Warshall's algorithm.
fn shortest_walks(office: Office) -> List<List<Size?>> {
  count = office.zones.size
  var rows = List.filled(count, List<Size?>.filled(count, none))
  for zone in 0..count { rows[zone][zone] = 0 }
  for way in office.walkways {
    rows[way.first][way.second] = min(rows[way.first][way.second] else way.meters, way.meters)
    rows[way.second][way.first] = rows[way.first][way.second]
  }

  for via in 0..count {
    for a in 0..count {
      for b in 0..count {
        if rows[a][via] is some(there) and rows[via][b] is some(onward) {
          rows[a][b] = min(rows[a][b] else (there + onward), there + onward)
        }
      }
    }
  }

  rows
}

type Zone = Int where 0 <= it < 5
type Meters = Int where 0 <= it <= 3

// These offices have ties, walkways of 0 meters, walkways side by side and zones that are cut off.
test "the true table passes, and no other that differs in one distance does" (
  ways: List<(Zone, Zone, Meters)>,
) {
  walkways = ways.map(((first, second, meters)) => Walkway { first, second, meters })
  sample = Office { ..samples.random_office(1, zone_count: 5, team_count: 0), walkways }
  right = shortest_walks(sample)
  expect are_shortest(sample, right)

  for from in 0..5 {
    for to in 0..5 {
      meters = right[from][to] else 0
      for distance in [none, Size.of(meters - 1), Size.of(meters), Size.of(meters + 1)] {
        var changed = copy right
        changed[from][to] = distance
        expect are_shortest(sample, changed) == (distance == right[from][to])
      }
    }
  }
}

test "two zones that are 0 meters apart can't vouch for each other" {
  sample = row_office().with_meters("Middle", "East", 0).office()
  expect are_shortest(sample, [[0, 10, 10], [10, 0, 0], [10, 0, 0]])
  expect not are_shortest(sample, [[0, 7, 7], [10, 0, 0], [10, 0, 0]])
}
