// Each move, and each two, has to save --min-saving for each person, unless a rule calls for it.
import server/scenarios { CommandResult }
import ../main { plan_for, with_tool }
import ../samples { row_office, wing }
import ../sketch { Sketch }

test "a move that saves too little for its people is left out" with scenarios {
  office = wing(desks: [14, 6, 14, 6])
    .team("Product", 10, "North")
    .team("Design", 4, "South")
    .team("Finance", 6, "South")
    .team("Legal", 3, "Annex")
    .contact("Product", "Design", trips: 40)
    .contact("Finance", "Legal", trips: 2)
    .need(`{"between": ["Finance", "Legal"], "max_meters": 20}`)
  stdout = """
    Layout        Meters a week  People moved  Rules
    Today                 1,040             0  kept
    Tabu search              40             4  kept
    Random swaps          1,040             0  kept

    Accepted: Tabu search
    People moved: 4 of 23 (at most 7 allowed)

    Zone    Desks used  Team     People  Moves from
    North     14 of 14  Product      10
                        Design        4  South
    Middle      0 of 6
    South      6 of 14  Finance       6
    Annex       3 of 6  Legal         3

    Need                             Today  Plan
    Finance at most 20 m from Legal  20 m   20 m

    """
  with_tool(() => {
    expect plan_for(office, "--max-moved 7 --swaps 0 --min-saving 20") == CommandResult { stdout }
  })
}

// Design's move would save 250 meters for each of its people, and Legal's 20.
fn two_savings() -> Sketch {
  wing(desks: [14, 6, 14, 6])
    .team("Product", 10, "North")
    .team("Design", 4, "South")
    .team("Finance", 6, "South")
    .team("Legal", 3, "Annex")
    .contact("Product", "Design", trips: 40)
    .contact("Finance", "Legal", trips: 3)
}

test "a move that saves exactly enough is kept" with scenarios {
  stdout = """
    Layout        Meters a week  People moved  Rules
    Today                 1,060             0  kept
    Tabu search               0             7  kept
    Random swaps          1,060             0  kept

    Accepted: Tabu search
    People moved: 7 of 23 (at most 7 allowed)

    Zone    Desks used  Team     People  Moves from
    North     14 of 14  Product      10
                        Design        4  South
    Middle      0 of 6
    South      9 of 14  Finance       6
                        Legal         3  Annex
    Annex       0 of 6

    """
  with_tool(() => {
    expect plan_for(two_savings(), "--max-moved 7 --swaps 0 --min-saving 20")
      == CommandResult { stdout }
  })
}

test "today is accepted if no move saves enough" with scenarios {
  stdout = """
    Layout        Meters a week  People moved  Rules
    Today                 1,060             0  kept
    Tabu search           1,060             0  kept
    Random swaps          1,060             0  kept

    Accepted: Today
    People moved: 0 of 23 (at most 7 allowed)

    Zone    Desks used  Team     People  Moves from
    North     10 of 14  Product      10
    Middle      0 of 6
    South     10 of 14  Design        4
                        Finance       6
    Annex       3 of 6  Legal         3

    """
  with_tool(() => {
    expect plan_for(two_savings(), "--max-moved 7 --swaps 0 --min-saving 251")
      == CommandResult { stdout }
  })
}

test "two teams that follow each other both stay if they save too little together" with scenarios {
  office = wing(desks: [22, 9, 14, 3])
    .team("Data", 13, "North")
    .team("Apps", 5, "Middle")
    .team("Testing", 4, "Middle")
    .team("Finance", 11, "South")
    .team("Legal", 3, "Annex")
    .contact("Apps", "Testing", trips: 70)
    .contact("Apps", "Data", trips: 6)
    .contact("Finance", "Legal", trips: 10)
  stdout = """
    Layout        Meters a week  People moved  Rules
    Today                   260             0  kept
    Tabu search              60             3  kept
    Random swaps            260             0  kept

    Accepted: Tabu search
    People moved: 3 of 36 (at most 12 allowed)

    Zone    Desks used  Team     People  Moves from
    North     13 of 22  Data         13
    Middle      9 of 9  Apps          5
                        Testing       4
    South     14 of 14  Finance      11
                        Legal         3  Annex
    Annex       0 of 3

    """
  with_tool(() => {
    expect plan_for(office, "--max-moved 12 --swaps 0 --min-saving 10") == CommandResult { stdout }
  })
}

test "leaving out one move can leave the next too little to save" with scenarios {
  office = wing(desks: [25, 12, 4, 4])
    .team("Product", 13, "North")
    .team("Design", 4, "Middle")
    .team("Research", 4, "Middle")
    .team("Writers", 4, "Middle")
    .contact("Product", "Design", trips: 9)
    .contact("Design", "Research", trips: 6)
    .contact("Research", "Writers", trips: 3)
  stdout = """
    Layout        Meters a week  People moved  Rules
    Today                    90             0  kept
    Tabu search              90             0  kept
    Random swaps             90             0  kept

    Accepted: Today
    People moved: 0 of 25 (at most 12 allowed)

    Zone    Desks used  Team      People  Moves from
    North     13 of 25  Product       13
    Middle    12 of 12  Design         4
                        Research       4
                        Writers        4
    South       0 of 4
    Annex       0 of 4

    """
  with_tool(() => {
    expect plan_for(office, "--max-moved 12 --swaps 0 --min-saving 10") == CommandResult { stdout }
  })
}

test "the random swaps' moves have to save enough too" with scenarios {
  office = wing(desks: [18, 4, 17, 4])
    .team("Product", 10, "North")
    .team("Legal", 3, "North")
    .team("Design", 4, "South")
    .team("Finance", 9, "South")
    .contact("Product", "Design", trips: 40)
    .contact("Finance", "Legal", trips: 1)
  stdout = """
    Layout        Meters a week  People moved  Rules
    Today                 1,025             0  kept
    Tabu search           1,025             0  kept
    Random swaps             25             4  kept

    Accepted: Random swaps
    People moved: 4 of 26 (at most 7 allowed)

    Zone    Desks used  Team     People  Moves from
    North     17 of 18  Product      10
                        Legal         3
                        Design        4  South
    Middle      0 of 4
    South      9 of 17  Finance       9
    Annex       0 of 4

    """
  with_tool(() => {
    expect plan_for(office, "--max-moved 7 --steps 0 --min-saving 10") == CommandResult { stdout }
  })
}

test "a move that a rule calls for is kept, however little it saves" with scenarios {
  office = sketch.zones([("North", 8), ("Middle", 8), ("South", 12)])
    .in_a_row(meters: [10, 10])
    .team("Design", 6, "North")
    .team("Writers", 3, "North")
    .team("Finance", 7, "South")
    .team("Legal", 2, "Middle")
    .contact("Design", "Writers", trips: 4)
    .contact("Finance", "Legal", trips: 9)
  stdout = """
    Layout        Meters a week  People moved  Rules
    Today                    90             0  broken: North has 9 people and 8 desks
    Tabu search             130             3  kept
    Random swaps             90             0  broken: North has 9 people and 8 desks

    Accepted: Tabu search
    People moved: 3 of 18 (at most 5 allowed)

    Zone    Desks used  Team     People  Moves from
    North       6 of 8  Design        6
    Middle      5 of 8  Writers       3  North
                        Legal         2
    South      7 of 12  Finance       7

    """
  with_tool(() => {
    expect plan_for(office, "--max-moved 5 --swaps 0 --min-saving 1000") == CommandResult { stdout }
  })
}

test "a layout that breaks a need is shown without its small moves too" with scenarios {
  office = row_office().need(`{"team": "Legal", "never_in": ["East"]}`)
  (min_saving, figures) = each((16, " 80             6"), (17, "180             0"))
  with_tool(() => {
    outcome = plan_for(office, "--max-moved 6 --steps 0 --min-saving {min_saving}")
    expect outcome.exit_code == 1
    expect outcome.stdout.lines()[3]
      == "Random swaps            {figures}  broken: needs Legal never in East"
  })
}

test "a bad least saving is refused as bad steps are" with scenarios {
  value = each("-5", "1.5", "far", "72057594037927937")
  office = two_savings()
  with_tool(() => {
    refused = plan_for(office, "--max-moved 7 --swaps 0 --min-saving {value}")
    stderr = plan_for(office, "--max-moved 7 --swaps 0 --steps {value}").stderr
      .replace("--steps", "--min-saving")
    expect refused == CommandResult { exit_code: 2, stderr } and stderr.contains("min-saving")
  })
}
