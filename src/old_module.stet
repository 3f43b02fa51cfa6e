// Calls the old Python module, legacy/seating.py, through the glue in old_module.py.
import glue
import ./office { Office, Team, Walkway }
import ./pair_table { PairTable }
import ./score { Floor }

pub data SwapOffice {
  desks: List<Size>,
  distances: List<List<Size>>,
  borders: List<List<Size>>,
  teams: List<Team>,
  trips: List<List<Size>>,
}

pub port Seating {
  walking_distances(zone_count: Size, walkways: [Walkway]) readonly -> List<List<Size?>>
    fails glue.LibraryError

  random_swaps(office: SwapOffice, max_moved: Size, tries: Size, seed: u64) readonly -> List<Size>
    fails glue.LibraryError
}

// The office has two zones with no way between them.
pub data NoRoute { first: Text, second: Text }

// The module raised an exception, or its answer makes no sense.
pub data ModuleFault { message: Text }

// Returns the shortest walk between each two zones, in meters.
pub fn distances(office: Office) -> PairTable {
  count = office.zones.size
  rows = Seating.walking_distances(count, office.walkways) catch e {
    fail ModuleFault { message: e.message }
  }

  if rows.size != count or rows.any(row => row.size != count) {
    fail ModuleFault { message: "its table of distances is the wrong size" }
  }

  var meters = PairTable(count)
  for a, first in office.zones {
    for b, second in office.zones {
      if rows[a][b] != rows[b][a] {
        fail ModuleFault { message: "a distance differs from the way back" }
      }

      meters.set(a, b, rows[a][b] else fail NoRoute { first: first.name, second: second.name })
    }
  }

  meters
}

// Returns the layout that the old module finds. It seats every team, but may break any rule.
pub fn random_swaps(floor: Floor, max_moved: Size, tries: Size, seed: u64) -> List<Size> {
  claim if succeeds { floor.office.seats_every_team(result) }

  described = SwapOffice {
    desks: floor.office.zones.map(zone => zone.desks),
    distances: floor.distances.rows,
    borders: floor.office.borders.rows,
    teams: floor.office.teams,
    trips: floor.office.trips.rows,
  }

  layout = Seating.random_swaps(described, max_moved, tries, seed) catch e {
    fail ModuleFault { message: e.message }
  }

  if not floor.office.seats_every_team(layout) {
    fail ModuleFault { message: "its layout doesn't give each team a zone" }
  }

  layout
}
