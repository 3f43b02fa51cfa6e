import ../office { Team }
import ../pair_table { PairTable }
import ../samples { measured, row_office }

// The row office with plenty of desks, and five more teams in the middle, numbered from 4. Each two
// of them have to share a zone, and make this many trips. Nobody else makes any.
fn tied_office(trips: Size) -> Office {
  var row = row_office().office()
  for edit zone in row.zones { zone.desks += 20 }
  tied = List.filled_by(5, at => Team { name: "Tied {at}", people: 2, noise: :normal, today: 1 })
  var sample = Office { ..row, teams: row.teams + tied, trips: PairTable(9) }
  for a in 4..9 {
    for b in 4..a {
      sample.needs.push(:at_most(a, b, 0))
      sample.trips.set(a, b, trips)
    }
  }

  sample
}

test "a team that has to move takes along those that are tied to it" {
  var sample = tied_office(trips: 50)
  sample.needs.push(:only_in(6, Set.of([Size(2)])))
  expect found(measured(sample), max_moved: 10, steps: 500)
    == Score { walking: 0, clashes: 0, deskless: 0, unmet: 0, moved: 10 }
}

test "tied teams move together to save walking, though each would add far more by leaving first" {
  var sample = tied_office(trips: 500)
  sample.trips.set(0, 8, 10)
  sample.needs.push(:only_in(0, Set.of([Size(0)])))
  expect search(measured(sample), max_moved: 13, steps: 100, seed: 1).layout
    == [0, 1, 2, 2, 0, 0, 0, 0, 0]
}
