import ./samples { row_office }

// The teams are Sales (4 people, West), Design (3, Middle), Support (3, East) and Legal (2, East).
test "the first team that's too large for every zone is named, even without needs" {
  floor = row_office().with_people("Design", 7).with_people("Support", 7).floor()
  expect find(floor, max_moved: 99) == :too_large(1)
}

test "a team that just fits its zone, and just meets the limit, is no obstacle" {
  expect find(row_office().need(`{"team": "Sales", "only_in": ["Middle"]}`).floor(), max_moved: 4)
    is none
}

test "a team that's left no zone comes before the people that the needs move" {
  needs = `
    {"team": "Sales", "never_in": ["West"]},
    {"team": "Legal", "only_in": ["West"]}, {"team": "Legal", "only_in": ["East"]}
    `
  expect find(row_office().need(needs).floor(), max_moved: 0) == :too_large(3)
}

test "a team that has to leave counts once, and only for `only_in` and `never_in`" {
  needs = `
    {"team": "Sales", "never_in": ["West"]}, {"team": "Sales", "only_in": ["East"]},
    {"team": "Legal", "only_in": ["West"]}, {"team": "Design", "never_in": ["West"]},
    {"team": "Support", "alone": true}, {"between": ["Design", "Support"], "max_meters": 0}
    `
  expect find(row_office().need(needs).floor(), max_moved: 5) == :needs_move(6)
  expect find(row_office().need(needs).floor(), max_moved: 6) is none
}
