import ./office_file
import ./samples { measured, row_floor, row_office }

// The teams are Sales, Design, Support and Legal, and today's layout is [0, 1, 2, 2].
test "a move that saves no walking is left out, and one that does is kept" {
  floor = measured(office_file.parse(row_office.replace(`"desks": 6`, `"desks": 7`)))
  expect trimmed(floor, max_moved: 6, [0, 2, 0, 2]) == [0, 1, 0, 2]
}

test "a move that makes room for a useful one is kept" {
  expect trimmed(row_floor(), max_moved: 6, [0, 2, 1, 2]) == [0, 2, 1, 2]
}

test "two teams that trade full zones for nothing both stay" {
  floor = measured(office_file.parse(row_office.replace(`"trips": 5`, `"trips": 0`)))
  expect trimmed(floor, max_moved: 6, [0, 2, 1, 2]) == [0, 1, 2, 2]
}

test "a move that mends a rule is kept, though it adds walking" {
  floor = measured(office_file.parse(row_office.replace(`3, "zone": "East"`, `3, "zone": "West"`)))
  expect trimmed(floor, max_moved: 3, [0, 1, 2, 2]) == [0, 1, 2, 2]
}
