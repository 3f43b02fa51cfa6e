// Calls the old Python module, legacy/seating.py, through the glue in old_module.py.
import glue
import ./office { Office, Team, Walkway }
import ./pair_table { PairTable }
import ./score { Floor }
import ./walks

pub data SwapOffice {
  desks: List<Size>,
  distances: List<List<Size>>,
  borders: List<List<Size>>,
  teams: List<Team>,
  trips: List<List<Size>>,
}

pub port Seating {
  walking_distances(zone_count: Size, walkways: [Walkway]) readonly -> List<List<Size?>>
    fails glue.LibraryError

  random_swaps(office: SwapOffice, max_moved: Size, tries: Size, seed: u64) readonly -> List<Size>
    fails glue.LibraryError
}

// The office has two zones with no way between them.
pub data NoRoute { first: Text, second: Text }

// The module raised an exception, or its answer makes no sense.
pub data ModuleFault { message: Text }

fn is_symmetric(rows: [List<Size?>]) -> Bool {
  require rows.all(row => row.size == rows.size)
  claim result == every a in 0..rows.size {
    every b in 0..rows.size { rows[a][b] == rows[b][a] }
  }

  for a in 0..rows.size {
    for b in 0..rows.size {
      if rows[a][b] != rows[b][a] { return false }
    }
  }

  true
}

// The table holds the first `count` distances of one row.
spec fn is_copied(rows: [List<Size?>], meters: PairTable, from: Int, count: Int) -> Bool {
  0 <= from < rows.size and count <= rows[from].size and every to in 0..count {
    rows[from][to] is some(distance) and distance == meters.cell(from, to)
  }
}

// Returns the shortest walk between each two zones, in meters.
pub fn distances(office: Office) -> PairTable {
  claim if succeeds { walks.measures(office, result) }

  // The designer is only told to add a walkway if one is really missing.
  claim if fails NoRoute(e) {
    any a, first in office.zones {
      any b, second in office.zones {
        first.name == e.first and second.name == e.second and walks.is_cut_off(office, a, b)
      }
    }
  }

  count = office.zones.size
  rows = Seating.walking_distances(count, office.walkways) catch e {
    fail ModuleFault { message: e.message }
  }

  if rows.size != count or rows.any(row => row.size != count) {
    fail ModuleFault { message: "its table of distances is the wrong size" }
  }

  if not is_symmetric(rows) {
    fail ModuleFault { message: "a distance differs from the way back" }
  }

  if not walks.are_shortest(office, rows) {
    fail ModuleFault { message: "its distances aren't the shortest walks" }
  }

  var meters = PairTable(count)
  for a, first in office.zones {
    for b, second in office.zones {
      invariant meters.rows.size == count and every x in 0..a { is_copied(rows, meters, x, count) }
      invariant is_copied(rows, meters, a, b)

      meters.set(a, b, rows[a][b] else fail NoRoute { first: first.name, second: second.name })
    }
  }

  meters
}

// Returns the layout that the old module finds. It seats every team, but may break any rule.
pub fn random_swaps(floor: Floor, max_moved: Size, tries: Size, seed: u64) -> List<Size> {
  claim if succeeds { floor.office.seats_every_team(result) }

  described = SwapOffice {
    desks: floor.office.zones.map(zone => zone.desks),
    distances: floor.distances.rows,
    borders: floor.office.borders.rows,
    teams: floor.office.teams,
    trips: floor.office.trips.rows,
  }

  layout = Seating.random_swaps(described, max_moved, tries, seed) catch e {
    fail ModuleFault { message: e.message }
  }

  if not floor.office.seats_every_team(layout) {
    fail ModuleFault { message: "its layout doesn't give each team a zone" }
  }

  layout
}
