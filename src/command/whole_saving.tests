// If today keeps the rules, the plan as a whole has to save --min-saving for each person it moves.
import server/scenarios { CommandResult }
import ../main { plan_for, with_tool }
import ../sketch { Sketch }

// Data, Legal and Sales can only move, or stay, all together. That saves 20 meters a person.
fn ring_office() -> Sketch {
  sketch.zones([("North", 11), ("South", 11), ("Annex", 11)])
    .walkway("North", "South", meters: 10)
    .walkway("South", "Annex", meters: 10)
    .walkway("North", "Annex", meters: 10)
    .team("Reception", 1, "North")
    .team("Lab", 1, "South")
    .team("Mail", 1, "Annex")
    .team("Data", 10, "North")
    .team("Legal", 10, "South")
    .team("Sales", 10, "Annex")
    .contact("Data", "Lab", trips: 20)
    .contact("Legal", "Mail", trips: 20)
    .contact("Sales", "Reception", trips: 20)
    .need(`{"team": "Reception", "only_in": ["North"]}`)
    .need(`{"team": "Lab", "only_in": ["South"]}`)
    .need(`{"team": "Mail", "only_in": ["Annex"]}`)
}

test "moves that save too little all together are all left out" with scenarios {
  stdout = """
    Layout        Meters a week  People moved  Rules
    Today                   600             0  kept
    Tabu search             600             0  kept
    Random swaps            600             0  kept

    Accepted: Today
    People moved: 0 of 33 (at most 30 allowed)

    Zone   Desks used  Team       People  Moves from
    North    11 of 11  Reception       1
                       Data           10
    South    11 of 11  Lab             1
                       Legal          10
    Annex    11 of 11  Mail            1
                       Sales          10

    Need                     Today  Plan
    Reception only in North  North  North
    Lab only in South        South  South
    Mail only in Annex       Annex  Annex

    """
  with_tool(() => {
    expect plan_for(ring_office(), "--max-moved 30 --swaps 0 --min-saving 21")
      == CommandResult { stdout }
  })
}

test "moves that save exactly enough all together are kept" with scenarios {
  stdout = """
    Layout        Meters a week  People moved  Rules
    Today                   600             0  kept
    Tabu search               0            30  kept
    Random swaps            600             0  kept

    Accepted: Tabu search
    People moved: 30 of 33 (at most 30 allowed)

    Zone   Desks used  Team       People  Moves from
    North    11 of 11  Reception       1
                       Sales          10  Annex
    South    11 of 11  Lab             1
                       Data           10  North
    Annex    11 of 11  Mail            1
                       Legal          10  South

    Need                     Today  Plan
    Reception only in North  North  North
    Lab only in South        South  South
    Mail only in Annex       Annex  Annex

    """
  with_tool(() => {
    expect plan_for(ring_office(), "--max-moved 30 --swaps 0 --min-saving 20")
      == CommandResult { stdout }
  })
}
