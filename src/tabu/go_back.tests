import ../samples { row_floor, row_with_too_few_desks }

test "a search that has broken the rules for too long goes back to its best layout" {
  floor = row_floor()
  var state = Search(floor, max_moved: 0, seed: 1)
  for team in 0..4 { state.move(team, 1) }
  state.steps_astray = max_steps_astray - 2
  state.step()
  expect state.tally.layout != [0, 1, 2, 2]
  state.step()
  expect state.tally.layout == [0, 1, 2, 2]
}

test "a search that has never kept the rules waits longer, and then goes back to today's layout" {
  floor = row_with_too_few_desks().floor()
  var state = Search(floor, max_moved: 12, seed: 1)
  for _ in 0..max_steps_astray + 7 { state.step() }
  expect state.steps_astray == max_steps_astray + 7
  state.step()
  expect state.steps_astray == 0 and state.tally.layout == [0, 1, 2, 2]
}
