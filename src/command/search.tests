// Offices where the search could easily miss the best plan, or find none.
import server/scenarios { CommandResult }
import ../main { plan_for, with_tool }
import ../samples { tight_office }

test "a small office gets its plan of three moves, at a tight limit" with scenarios {
  stdout = """
    Layout        Meters a week  People moved  Rules
    Today                   110             0  broken: needs Lab only in South
    Tabu search             140            37  kept
    Random swaps            110             0  broken: needs Lab only in South

    Accepted: Tabu search
    People moved: 37 of 73 (at most 37 allowed)

    Zone   Desks used  Team     People  Moves from
    North    25 of 29  Design        5
                       Sales        20  South
    South    21 of 26  Apps         10  North
                       Lab           7  North
                       Legal         4
    Loft      7 of 15  Data          7
    Annex    20 of 24  Finance      10
                       Support      10

    Need               Today           Plan
    Lab only in South  North (broken)  South

    """
  with_tool(() => {
    expect plan_for(tight_office(), "--max-moved 37 --swaps 0") == CommandResult { stdout }
    expect plan_for(tight_office(), "--max-moved 46 --swaps 0").exit_code == 0
  })
}
