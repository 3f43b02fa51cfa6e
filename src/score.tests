import ./samples { five_needs, row_floor, row_office }

// The teams are Sales (loud), Design, Support and Legal (quiet).
test "scores that were worked out by hand" {
  floor = row_floor()
  expect floor.recount([0, 1, 2, 2])
    == Score { walking: 180, clashes: 0, deskless: 0, unmet: 0, moved: 0 }
  expect floor.recount([0, 2, 1, 2])
    == Score { walking: 80, clashes: 0, deskless: 0, unmet: 0, moved: 6 }
  expect floor.recount([0, 1, 0, 1])
    == Score { walking: 10, clashes: 1, deskless: 2, unmet: 0, moved: 5 }
}

test "a quiet team in a loud team's own zone is a clash" {
  expect row_floor().recount([0, 1, 2, 0]).clashes == 1
}

test "each unmet need counts once, and `alone` once for each team in the way" {
  floor = row_office().need(five_needs).floor()
  expect floor.recount([0, 2, 1, 2]).unmet == 0
  expect floor.recount([0, 1, 2, 2]).unmet == 3
  expect floor.recount([1, 1, 1, 1]).unmet == 6
}
