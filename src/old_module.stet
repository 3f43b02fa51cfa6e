// Calls the old Python module, legacy/seating.py, through the glue in old_module.py.
import glue
import ./office { Office, Walkway }
import ./pair_table { PairTable }

pub port Seating {
  walking_distances(zone_count: Size, walkways: [Walkway]) readonly -> List<List<Size?>>
    fails glue.LibraryError
}

// The office has two zones with no way between them.
pub data NoRoute { first: Text, second: Text }

// The module raised an exception, or its answer makes no sense.
pub data ModuleFault { message: Text }

// Returns the shortest walk between each two zones, in meters.
pub fn distances(office: Office) -> PairTable {
  count = office.zones.size
  rows = Seating.walking_distances(count, office.walkways) catch e {
    fail ModuleFault { message: e.message }
  }

  if rows.size != count or rows.any(row => row.size != count) {
    fail ModuleFault { message: "its table of distances is the wrong size" }
  }

  var meters = PairTable(count)
  for a, first in office.zones {
    for b, second in office.zones {
      if rows[a][b] != rows[b][a] {
        fail ModuleFault { message: "a distance differs from the way back" }
      }

      meters.set(a, b, rows[a][b] else fail NoRoute { first: first.name, second: second.name })
    }
  }

  meters
}
