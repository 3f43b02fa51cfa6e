// The plan meets each kind of need, and the table of needs shows how.
import server/scenarios { CommandResult }
import ../main { plan_for, with_tool }
import ../samples { row_office, wing }

test "a team that has to stay is joined by the one it works with" with scenarios {
  office = wing(desks: [10, 6, 6, 9])
    .team("Design", 6, "North")
    .team("Lab", 3, "Annex")
    .contact("Design", "Lab", trips: 30)
    .need(`{"team": "Lab", "only_in": ["Annex"]}`)
  stdout = """
    Layout        Meters a week  People moved  Rules
    Today                 1,350             0  kept
    Tabu search               0             6  kept
    Random swaps          1,350             0  kept

    Accepted: Tabu search
    People moved: 6 of 9 (at most 9 allowed)

    Zone    Desks used  Team    People  Moves from
    North      0 of 10
    Middle      0 of 6
    South       0 of 6
    Annex       9 of 9  Design       6  North
                        Lab          3

    Need               Today  Plan
    Lab only in Annex  Annex  Annex

    """
  with_tool(() => {
    expect plan_for(office, "--max-moved 9 --swaps 0") == CommandResult { stdout }
  })
}

test "a need that today breaks is mended, even with more walking" with scenarios {
  office = wing(desks: [9, 6, 6, 5])
    .team("Legal", 3, "North", :quiet)
    .team("Finance", 5, "North")
    .team("Sales", 6, "South", :loud)
    .contact("Legal", "Finance", trips: 10)
    .need(`{"team": "Legal", "never_in": ["North"]}`)
  stdout = """
    Layout        Meters a week  People moved  Rules
    Today                     0             0  broken: needs Legal never in North
    Tabu search             450             3  kept
    Random swaps              0             0  broken: needs Legal never in North

    Accepted: Tabu search
    People moved: 3 of 14 (at most 3 allowed)

    Zone    Desks used  Team           People  Moves from
    North       5 of 9  Finance             5
    Middle      0 of 6
    South       6 of 6  Sales (loud)        6
    Annex       3 of 5  Legal (quiet)       3  North

    Need                  Today           Plan
    Legal never in North  North (broken)  Annex

    """
  with_tool(() => {
    expect plan_for(office, "--max-moved 3 --swaps 0") == CommandResult { stdout }
  })
}

test "two tied teams move together" with scenarios {
  office = wing(desks: [9, 7, 4, 7])
    .team("Product", 6, "North")
    .team("Finance", 4, "Annex")
    .team("Legal", 3, "Annex")
    .contact("Product", "Legal", trips: 20)
    .need(`{"team": "Product", "only_in": ["North"]}`)
    .need(`{"between": ["Finance", "Legal"], "max_meters": 0}`)
  stdout = """
    Layout        Meters a week  People moved  Rules
    Today                   900             0  kept
    Tabu search             200             7  kept
    Random swaps            900             0  kept

    Accepted: Tabu search
    People moved: 7 of 13 (at most 7 allowed)

    Zone    Desks used  Team     People  Moves from
    North       6 of 9  Product       6
    Middle      7 of 7  Finance       4  Annex
                        Legal         3  Annex
    South       0 of 4
    Annex       0 of 7

    Need                            Today  Plan
    Product only in North           North  North
    Finance at most 0 m from Legal  0 m    0 m

    """
  with_tool(() => {
    expect plan_for(office, "--max-moved 7 --swaps 0") == CommandResult { stdout }
  })
}

test "teams that work together are kept as far apart as a need says" with scenarios {
  office = wing(desks: [10, 4, 4, 4])
    .team("Sales", 6, "North")
    .team("Audit", 4, "Middle")
    .contact("Sales", "Audit", trips: 8)
    .need(`{"between": ["Audit", "Sales"], "min_meters": 25}`)
  stdout = """
    Layout        Meters a week  People moved  Rules
    Today                    80             0  broken: needs Audit at least 25 m from Sales
    Tabu search             200             4  kept
    Random swaps             80             0  broken: needs Audit at least 25 m from Sales

    Accepted: Tabu search
    People moved: 4 of 10 (at most 10 allowed)

    Zone    Desks used  Team   People  Moves from
    North      6 of 10  Sales       6
    Middle      0 of 4
    South       4 of 4  Audit       4  Middle
    Annex       0 of 4

    Need                            Today          Plan
    Audit at least 25 m from Sales  10 m (broken)  25 m

    """
  with_tool(() => {
    expect plan_for(office, "--max-moved 10 --swaps 0") == CommandResult { stdout }
  })
}

test "all of a team's needs apply, and the table lists them in order" with scenarios {
  office = wing(desks: [12, 8, 8, 6])
    .team("Payroll", 2, "North")
    .team("Design", 5, "North")
    .team("Lab", 4, "Middle")
    .team("Apps", 7, "South")
    .contact("Payroll", "Design", trips: 5)
    .contact("Design", "Apps", trips: 40)
    .contact("Lab", "Apps", trips: 10)
    .need(`{"between": ["Design", "Apps"], "max_meters": 25}`)
    .need(`{"team": "Payroll", "alone": true}`)
    .need(`{"team": "Lab", "only_in": ["Annex", "South"]}`)
    .need(`{"team": "Lab", "never_in": ["South", "North"]}`)
  stdout = """
    Layout        Meters a week  People moved  Rules
    Today                 1,150             0  broken: needs Payroll alone
    Tabu search             500            13  kept
    Random swaps          1,150             0  broken: needs Payroll alone

    Accepted: Tabu search
    People moved: 13 of 18 (at most 13 allowed)

    Zone    Desks used  Team     People  Moves from
    North     12 of 12  Design        5
                        Apps          7  South
    Middle      2 of 8  Payroll       2  North
    South       0 of 8
    Annex       4 of 6  Lab           4  Middle

    Need                           Today            Plan
    Design at most 25 m from Apps  25 m             0 m
    Payroll alone                  shared (broken)  alone
    Lab only in Annex or South     Middle (broken)  Annex
    Lab never in South or North    Middle           Annex

    """
  with_tool(() => {
    expect plan_for(office, "--max-moved 13 --swaps 0") == CommandResult { stdout }
  })
}

test "the random swaps don't know the needs, but are judged by them" with scenarios {
  office = row_office().need(`{"team": "Support", "only_in": ["East", "West"]}`)
  with_tool(() => {
    output = plan_for(office, "--max-moved 6 --steps 0").stdout
    expect output.lines()[3]
      == "Random swaps             80             6  broken: needs Support only in East or West"
    expect output.contains("Accepted: Today")
  })
}
