import ../samples { row_floor, row_office }

test "a tabu change is made if it sets a record" {
  floor = row_floor()
  var state = Search(floor, max_moved: 6, seed: 1)
  state.tabu_until = List.filled(4, List.filled(3, 99))
  expect state.choose()?.change == :swap(2, 1)
}

test "of two changes that save as much walking, the one that moves fewer people is made" {
  // There's room for Sales (4 people) to join Support (3), or for Support to join Sales. Legal
  // neither minds the noise nor draws Sales toward it.
  floor = row_office()
    .with_desks("West", 9)
    .with_desks("East", 9)
    .with_noise("Legal", :normal)
    .with_trips("Sales", "Legal", 0)
    .floor()
  expect found(floor, max_moved: 4, steps: 1)
    == Score { walking: 0, clashes: 0, deskless: 0, unmet: 0, moved: 3 }
}
