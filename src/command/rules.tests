// The plan keeps to the desks, the noise and the move limit, and mends what today breaks.
import server/scenarios { CommandResult }
import ../main { plan_for, with_tool }
import ../old_module { Seating }
import ../samples { row_office, row_with_west_overfull }
import ../sketch

test "an overfull zone is mended, even though that means more walking" with scenarios {
  crowded = row_with_west_overfull()
  with_tool(() => {
    output = plan_for(crowded, "--max-moved 3").stdout
    expect output.lines()[1..3] == [
      "Today                    30             0  broken: West has 7 people and 6 desks",
      "Tabu search             180             3  kept",
    ]
    expect output.contains("Accepted: Tabu search")
  })
}

test "a new team that starts in a zone with no desks is seated" with scenarios {
  office = sketch.zones([("North", 10), ("Middle", 9), ("South", 12), ("Lobby", 0)])
    .in_a_row(meters: [15, 15, 15])
    .team("Design", 6, "North")
    .team("Product", 4, "North")
    .team("Finance", 5, "Middle")
    .team("Sales", 6, "South")
    .team("Hires", 4, "Lobby")
    .contact("Hires", "Design", trips: 20)
    .contact("Design", "Product", trips: 5)
  stdout = """
    Layout        Meters a week  People moved  Rules
    Today                   900             0  broken: Lobby has 4 people and 0 desks
    Tabu search              75             8  kept
    Random swaps            900             0  broken: Lobby has 4 people and 0 desks

    Accepted: Tabu search
    People moved: 8 of 25 (at most 8 allowed)

    Zone    Desks used  Team     People  Moves from
    North     10 of 10  Design        6
                        Hires         4  Lobby
    Middle      9 of 9  Product       4  North
                        Finance       5
    South      6 of 12  Sales         6

    """
  with_tool(() => {
    expect plan_for(office, "--max-moved 8 --swaps 0") == CommandResult { stdout }
  })
}

test "a noise clash is mended, even though that means more walking" with scenarios {
  office = sketch.zones([("North", 10), ("Middle", 8), ("South", 6)])
    .in_a_row(meters: [12, 12])
    .border("North", "Middle")
    .border("Middle", "South")
    .team("Sales", 7, "North", :loud)
    .team("Legal", 3, "Middle", :quiet)
    .team("Finance", 4, "Middle")
    .contact("Legal", "Finance", trips: 10)
    .contact("Sales", "Finance", trips: 15)
  stdout = """
    Layout        Meters a week  People moved  Rules
    Today                   180             0  broken: Legal (quiet) borders Sales (loud)
    Tabu search             300             3  kept
    Random swaps            180             0  broken: Legal (quiet) borders Sales (loud)

    Accepted: Tabu search
    People moved: 3 of 14 (at most 3 allowed)

    Zone    Desks used  Team           People  Moves from
    North      7 of 10  Sales (loud)        7
    Middle      4 of 8  Finance             4
    South       3 of 6  Legal (quiet)       3  Middle

    """
  with_tool(() => {
    expect plan_for(office, "--max-moved 3 --swaps 0") == CommandResult { stdout }
  })
}

test "everyone stays if nobody may move" with scenarios {
  with_tool(() => {
    expect plan_for(row_office(), "--max-moved 0").stdout
      .contains("Accepted: Today\nPeople moved: 0 ")
  })
}

test "a layout from Python that moves too many people isn't accepted" with scenarios {
  Seating.random_swaps.answer_next([0, 2, 1, 2])
  with_tool(() => {
    output = plan_for(row_office(), "--max-moved 1").stdout
    expect output.contains("6  broken: too many people move") and output.contains("Accepted: Today")
  })
}
