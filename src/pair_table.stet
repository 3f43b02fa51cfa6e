// A number for each two teams, or each two zones, that doesn't depend on which comes first.

pub type PairTable { pub readonly rows: List<List<Size>> }
  claim every row in @rows { row.size == @rows.size }
  claim every a in 0..@rows.size {
    every b in 0..@rows.size { @rows[a][b] == @rows[b][a] }
  }

// Makes a table of zeros.
pub fn PairTable.new(size: Size) -> PairTable {
  claim result.rows.size == size
  claim every a in 0..size {
    every b in 0..size { result.cell(a, b) == 0 }
  }

  PairTable { rows: List.filled(size, List.filled(size, Size(0))) }
}

// The same as `at`, but with a value for every pair, as a claim needs.
pub spec fn PairTable.cell(self, a: Int, b: Int) -> Int {
  if 0 <= a < @rows.size and 0 <= b < @rows.size { @rows[a][b] } else { 0 }
}

pub fn PairTable.at(self, a: Size, b: Size) -> Size { @rows[a][b] }

pub fn PairTable.set(edit self, a: Size, b: Size, value: Size) {
  claim @rows.size == old @rows.size
  claim every x in 0..@rows.size {
    every y in 0..@rows.size {
      @cell(x, y)
        == if (x, y) == (a, b) or (x, y) == (b, a) { value } else { (old self).cell(x, y) }
    }
  }

  @rows[a][b] = value
  @rows[b][a] = value
}

test "a pair reads the same in either order" {
  var pairs = PairTable(3)
  pairs.set(2, 0, 7)
  expect pairs.rows == [[0, 0, 7], [0, 0, 0], [7, 0, 0]]
}
