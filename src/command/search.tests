// Offices where the search could easily miss the best plan, or find none.
import server/scenarios { CommandResult }
import ../main { plan_for, with_tool }
import ../samples { tight_office }
import ../sketch { Sketch }

// Two pairs of teams that work closely sit at the two ends, and one pair should join the other.
// Legal, Payroll and Audit have no contacts, and are in nobody's way.
fn office_with_loners() -> Sketch {
  sketch.zones([
    ("Harbor", 30),
    ("Garden", 30),
    ("Atrium", 30),
    ("Library", 30),
    ("Loft", 30),
    ("Annex", 30),
  ])
    .in_a_row(meters: [20, 20, 20, 20, 20])
    .team("Apps", 4, "Harbor")
    .team("Testing", 4, "Harbor")
    .team("Sales", 5, "Annex")
    .team("Support", 5, "Annex")
    .team("Legal", 4, "Garden")
    .team("Payroll", 4, "Atrium")
    .team("Audit", 4, "Library")
    .contact("Apps", "Testing", trips: 60)
    .contact("Sales", "Support", trips: 60)
    .contact("Testing", "Support", trips: 25)
}

test "teams with no contacts don't keep two others from moving together" with scenarios {
  stdout = """
    Layout        Meters a week  People moved  Rules
    Today                 2,500             0  kept
    Tabu search               0             8  kept
    Random swaps          2,500             0  kept

    Accepted: Tabu search
    People moved: 8 of 30 (at most 30 allowed)

    Zone     Desks used  Team     People  Moves from
    Harbor      0 of 30
    Garden      4 of 30  Legal         4
    Atrium      4 of 30  Payroll       4
    Library     4 of 30  Audit         4
    Loft        0 of 30
    Annex      18 of 30  Apps          4  Harbor
                         Testing       4  Harbor
                         Sales         5
                         Support       5

    """
  with_tool(() => {
    expect plan_for(office_with_loners(), "--max-moved 30 --swaps 0") == CommandResult { stdout }
  })
}

test "teams with a trip a week don't keep two others from moving together" with scenarios {
  office = office_with_loners()
    .contact("Legal", "Apps", trips: 1)
    .contact("Payroll", "Apps", trips: 1)
    .contact("Audit", "Apps", trips: 1)
  stdout = """
    Layout        Meters a week  People moved  Rules
    Today                 2,620             0  kept
    Tabu search               0            20  kept
    Random swaps          2,620             0  kept

    Accepted: Tabu search
    People moved: 20 of 30 (at most 30 allowed)

    Zone     Desks used  Team     People  Moves from
    Harbor      0 of 30
    Garden      0 of 30
    Atrium      0 of 30
    Library     0 of 30
    Loft        0 of 30
    Annex      30 of 30  Apps          4  Harbor
                         Testing       4  Harbor
                         Sales         5
                         Support       5
                         Legal         4  Garden
                         Payroll       4  Atrium
                         Audit         4  Library

    """
  with_tool(() => {
    expect plan_for(office, "--max-moved 30 --swaps 0") == CommandResult { stdout }
  })
}

test "teams with no contacts don't make the plan move more people" with scenarios {
  office = sketch.zones([("North", 18), ("Middle", 15), ("Annex", 13), ("Loft", 19)])
    .walkway("Middle", "North", meters: 31)
    .walkway("Middle", "North", meters: 30)
    .walkway("Annex", "Middle", meters: 40)
    .walkway("Loft", "North", meters: 7)
    .walkway("Loft", "Middle", meters: 26)
    .border("Middle", "North")
    .border("Annex", "Middle")
    .border("Loft", "North")
    .team("Research", 6, "North", :quiet)
    .team("Legal", 5, "Loft", :quiet)
    .team("Data", 8, "Annex", :quiet)
    .team("Sales", 4, "Loft")
    .team("Finance", 8, "Loft", :quiet)
    .team("Mail", 1, "Loft")
    .team("Design", 6, "Middle")
    .contact("Research", "Data", trips: 27)
    .need(`{"between": ["Data", "Sales"], "min_meters": 35}`)
  stdout = """
    Layout        Meters a week  People moved  Rules
    Today                 1,890             0  kept
    Tabu search               0            12  kept
    Random swaps          1,890             0  kept

    Accepted: Tabu search
    People moved: 12 of 38 (at most 28 allowed)

    Zone    Desks used  Team              People  Moves from
    North     14 of 18  Research (quiet)       6
                        Data (quiet)           8  Annex
    Middle     6 of 15  Design                 6
    Annex      4 of 13  Sales                  4  Loft
    Loft      14 of 19  Legal (quiet)          5
                        Finance (quiet)        8
                        Mail                   1

    Need                           Today  Plan
    Data at least 35 m from Sales  66 m   70 m

    """
  with_tool(() => {
    expect plan_for(office, "--max-moved 28 --swaps 0") == CommandResult { stdout }
  })
}

test "a small office gets its plan of three moves, at a tight limit" with scenarios {
  stdout = """
    Layout        Meters a week  People moved  Rules
    Today                   110             0  broken: needs Lab only in South
    Tabu search             140            37  kept
    Random swaps            110             0  broken: needs Lab only in South

    Accepted: Tabu search
    People moved: 37 of 73 (at most 37 allowed)

    Zone   Desks used  Team     People  Moves from
    North    25 of 29  Design        5
                       Sales        20  South
    South    21 of 26  Apps         10  North
                       Lab           7  North
                       Legal         4
    Loft      7 of 15  Data          7
    Annex    20 of 24  Finance      10
                       Support      10

    Need               Today           Plan
    Lab only in South  North (broken)  South

    """
  with_tool(() => {
    expect plan_for(tight_office(), "--max-moved 37 --swaps 0") == CommandResult { stdout }
    expect plan_for(tight_office(), "--max-moved 46 --swaps 0").exit_code == 0
  })
}
