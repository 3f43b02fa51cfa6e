// Moves that save nothing are left out, and the order of leaving moves out spares the good ones.
import server/scenarios { CommandResult }
import ../main { plan_for, with_tool }
import ../sketch

test "a team isn't told to move if it could as well stay" with scenarios {
  // Once Apps is in the middle, Legal is as near to it from the east as from the west.
  office = sketch.zones([("West", 14), ("Middle", 18), ("East", 16)])
    .in_a_row(meters: [25, 25])
    .team("Sales", 6, "West")
    .team("Apps", 5, "West")
    .team("Support", 12, "Middle")
    .team("Design", 3, "Middle")
    .team("Legal", 7, "East")
    .team("Product", 6, "East")
    .contact("Design", "Product", trips: 41)
    .contact("Apps", "Product", trips: 41)
    .contact("Apps", "Legal", trips: 25)
  with_tool(() => {
    output = plan_for(office, "--max-moved 39 --steps 1 --swaps 200").stdout
    expect output.lines()[3] == "Random swaps          1,650             8  kept"
    expect output.contains("Accepted: Random swaps\nPeople moved: 8 of 39 ")
  })
}

// The random swaps move Apps to the annex, which saves 50 meters, and Sales to the middle, which
// adds 50. Once Sales stays, Apps' move saves 30.
test "a move that adds walking doesn't take a good one with it" with scenarios {
  option = each("", " --min-saving 1", " --min-saving 15")
  office = sketch.zones([("North", 20), ("Middle", 20), ("South", 20), ("Annex", 20)])
    .in_a_row(meters: [10, 10, 10])
    .team("Design", 2, "Middle")
    .team("Apps", 2, "North")
    .team("Data", 2, "Annex")
    .team("Sales", 2, "South")
    .team("Legal", 2, "Middle")
    .team("Product", 2, "Middle")
    .contact("Sales", "Product", trips: 3)
    .contact("Sales", "Data", trips: 8)
    .contact("Data", "Apps", trips: 5)
    .contact("Product", "Design", trips: 6)
  stdout = """
    Layout        Meters a week  People moved  Rules
    Today                   260             0  kept
    Tabu search             260             0  kept
    Random swaps             80             4  kept

    Accepted: Random swaps
    People moved: 4 of 12 (at most 12 allowed)

    Zone    Desks used  Team     People  Moves from
    North      0 of 20
    Middle     6 of 20  Design        2
                        Legal         2
                        Product       2
    South      4 of 20  Data          2  Annex
                        Sales         2
    Annex      2 of 20  Apps          2  North

    """
  with_tool(() => {
    expect plan_for(office, "--max-moved 12 --steps 0 --swaps 200{option}")
      == CommandResult { stdout }
  })
}

test "a least saving only leaves moves out of a run without it, even if a pair has to go first"
    with scenarios {
  office = sketch.zones([("North", 7), ("Middle", 11), ("South", 5)])
    .in_a_row(meters: [10, 10])
    .team("Apps", 2, "Middle")
    .team("Data", 3, "South")
    .team("Design", 2, "Middle")
    .team("Finance", 4, "Middle")
    .team("Legal", 3, "North")
    .contact("Apps", "Legal", trips: 3)
    .contact("Data", "Design", trips: 10)
    .contact("Data", "Finance", trips: 9)
    .contact("Design", "Legal", trips: 12)
    .contact("Finance", "Legal", trips: 10)
  stdout = """
    Layout        Meters a week  People moved  Rules
    Today                   440             0  kept
    Tabu search             440             0  kept
    Random swaps            190             3  kept

    Accepted: Random swaps
    People moved: 3 of 14 (at most 40 allowed)

    Zone    Desks used  Team     People  Moves from
    North       0 of 7
    Middle    11 of 11  Apps          2
                        Design        2
                        Finance       4
                        Legal         3  North
    South       3 of 5  Data          3

    """
  with_tool(() => {
    expect plan_for(office, "--max-moved 40 --steps 0 --swaps 200 --min-saving 20")
      == CommandResult { stdout }
  })
}
