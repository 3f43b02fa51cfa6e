import ./office_file
import ./samples { measured, row_floor, row_office, row_office_with }

// The teams are Sales, Design, Support and Legal, and today's layout is [0, 1, 2, 2].
test "a move that saves no walking is left out, and one that does is kept" {
  floor = measured(office_file.parse(row_office.replace(`"desks": 6`, `"desks": 7`)))
  expect trimmed(floor, max_moved: 6, min_saving: 0, [0, 2, 0, 2]) == [0, 1, 0, 2]
}

test "a move that makes room for a useful one is kept" {
  expect trimmed(row_floor(), max_moved: 6, min_saving: 0, [0, 2, 1, 2]) == [0, 2, 1, 2]
}

test "two teams that trade full zones for nothing both stay" {
  floor = measured(office_file.parse(row_office.replace(`"trips": 5`, `"trips": 0`)))
  expect trimmed(floor, max_moved: 6, min_saving: 0, [0, 2, 1, 2]) == [0, 1, 2, 2]
}

test "a move that mends a rule is kept, though it adds walking" {
  floor = measured(office_file.parse(row_office.replace(`3, "zone": "East"`, `3, "zone": "West"`)))
  expect trimmed(floor, max_moved: 3, min_saving: 0, [0, 1, 2, 2]) == [0, 1, 2, 2]
}

// Support joins Sales, which saves 150 meters, or 50 for each of its people.
test "a move has to save the least for each person, and exactly that is enough" {
  floor = measured(office_file.parse(row_office.replace(`"desks": 6`, `"desks": 7`)))
  expect trimmed(floor, max_moved: 6, min_saving: 50, [0, 1, 0, 2]) == [0, 1, 0, 2]
  expect trimmed(floor, max_moved: 6, min_saving: 51, [0, 1, 0, 2]) == [0, 1, 2, 2]
}

// Design makes room for Support. That saves 100 meters, and six people move.
test "two teams that can only stay together are weighed by the people in both" {
  expect trimmed(row_floor(), max_moved: 6, min_saving: 16, [0, 2, 1, 2]) == [0, 2, 1, 2]
  expect trimmed(row_floor(), max_moved: 6, min_saving: 17, [0, 2, 1, 2]) == [0, 1, 2, 2]
}

test "a move that desks, noise or a need calls for is kept, however little it saves" {
  roomy = row_office.replace(`"desks": 4`, `"desks": 7`)
  (office, layout) = each(
    (row_office.replace(`3, "zone": "East"`, `3, "zone": "West"`), [0, 1, 2, 2]),
    (roomy.replace(`4, "zone": "West"`, `4, "zone": "Middle"`), [0, 1, 2, 2]),
    (
      row_office_with(`{"team": "Legal", "alone": true}`).replace(`"desks": 4`, `"desks": 6`),
      [0, 1, 1, 2],
    ),
  )
  floor = measured(office_file.parse(office))
  proposed = layout.map(zone => Size(zone))
  expect proposed != floor.office.today()
  expect trimmed(floor, max_moved: 6, min_saving: 1000, proposed) == proposed
}

test "the largest least saving, times a team of many, doesn't overflow" {
  huge = row_office
    .replace(`"desks": 6`, `"desks": 1000000004`)
    .replace(`"desks": 5`, `"desks": 1000000002`)
    .replace(`3, "zone": "East"`, `1000000000, "zone": "East"`)
  floor = measured(office_file.parse(huge))
  expect trimmed(floor, max_moved: 1 << 56, min_saving: 1 << 56, [0, 1, 0, 2]) == [0, 1, 2, 2]
}
