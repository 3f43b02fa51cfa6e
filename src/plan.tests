import ./samples { row_floor, row_office, row_with_room_by_sales }

// The teams are Sales (loud), Design, Support and Legal (quiet).
test "each rule is checked, and a layout may meet a limit exactly" {
  row = row_floor()
  expect first_breach(row, [0, 2, 1, 2], max_moved: 6) is none
  expect first_breach(row, [0, 2, 1, 2], max_moved: 5) == :moves_too_many
  expect first_breach(row, [0, 0, 2, 2], max_moved: 6) == :overfull(0)
  expect first_breach(row, [0, 1, 2, 0], max_moved: 6) == :noisy(3, 0)
  expect first_breach(row, [1, 0, 0, 2], max_moved: 12) == :noisy(3, 0)
}

test "a layout that breaks a rule loses, however little walking it has" {
  floor = row_floor()
  var comparison = Comparison(floor, max_moved: 6)
  comparison.add(:tabu_search, [0, 0, 0, 0])
  comparison.add(:random_swaps, [0, 2, 1, 2])
  expect comparison.accepted()?.source == :random_swaps
}

test "today's layout wins a tie" {
  floor = row_with_room_by_sales().floor()
  var comparison = Comparison(floor, max_moved: 6)
  comparison.add(:tabu_search, [0, 0, 2, 2])
  expect comparison.candidates[1].breach is none
  expect comparison.accepted()?.source == :today
}

test "a tie in walking goes to the layout that moves fewer people, whichever is listed first" {
  floor = row_with_room_by_sales().floor()

  // Support joins Sales in both. Design works with nobody, so moving it too saves no walking.
  fewer: List<Size> = [0, 1, 0, 2]
  more: List<Size> = [0, 2, 0, 2]
  (first, second) = each((fewer, more), (more, fewer))
  var comparison = Comparison(floor, max_moved: 6)
  comparison.add(:tabu_search, first)
  comparison.add(:random_swaps, second)
  expect comparison.candidates[1..].all(tied => tied.breach is none and tied.score.walking == 30)
  expect comparison.accepted()?.layout == fewer
}

test "a tie in both walking and people moved goes to the layout that's listed first" {
  floor = row_floor()
  var comparison = Comparison(floor, max_moved: 6)
  comparison.add(:tabu_search, [0, 2, 1, 2])
  comparison.add(:random_swaps, [0, 2, 1, 2])
  expect comparison.accepted()?.source == :tabu_search
}

test "nothing is accepted if every layout breaks a rule" {
  // Sales has a desk too few.
  floor = row_office().with_desks("West", 3).floor()
  expect Comparison(floor, max_moved: 6).accepted() is none
}

test "the rule that's named is the first of desks, noise, the needs as listed and the limit" {
  row = row_office()
    .need(`{"team": "Design", "never_in": ["West"]}, {"team": "Sales", "alone": true}`)
    .floor()
  expect first_breach(row, [0, 0, 2, 2], max_moved: 0) == :overfull(0)
  expect first_breach(row, [0, 1, 2, 0], max_moved: 0) == :noisy(3, 0)
  expect first_breach(row, [2, 0, 1, 0], max_moved: 0) == :unmet(0)
  expect first_breach(row, [0, 2, 1, 2], max_moved: 0) == :moves_too_many
  expect first_breach(row_office().need(samples.five_needs).floor(), [0, 1, 2, 2], max_moved: 0)
    == :unmet(1)
}

test "a walk may be exactly as long as a need says" {
  row = row_floor()
  today = row.office.today()
  expect is_met(row, today, :at_most(0, 3, 30)) and not is_met(row, today, :at_most(0, 3, 29))
  expect is_met(row, today, :at_least(0, 3, 30)) and not is_met(row, today, :at_least(0, 3, 31))
  expect is_met(row, today, :at_most(2, 3, 0)) and is_met(row, today, :at_least(2, 3, 0))
}
