// How a layout's walking is counted.
import server/scenarios { CommandResult }
import ../main { plan_for, with_tool }
import ../sketch

test "a walk goes by the stairs if that's shorter, and trips that are listed both ways add up"
    with scenarios {
  office = sketch.zones([("Upstairs", 8), ("Stairs", 0), ("Downstairs", 8)])
    .walkway("Upstairs", "Downstairs", meters: 90)
    .walkway("Upstairs", "Stairs", meters: 25)
    .walkway("Stairs", "Downstairs", meters: 35)
    .team("Apps", 5, "Upstairs")
    .team("Testing", 3, "Downstairs")
    .contact("Apps", "Testing", trips: 12)
    .contact("Testing", "Apps", trips: 8)
  stdout = """
    Layout        Meters a week  People moved  Rules
    Today                 1,200             0  kept
    Tabu search           1,200             0  kept
    Random swaps          1,200             0  kept

    Accepted: Today
    People moved: 0 of 8 (at most 2 allowed)

    Zone        Desks used  Team     People  Moves from
    Upstairs        5 of 8  Apps          5
    Downstairs      3 of 8  Testing       3

    """
  with_tool(() => {
    expect plan_for(office, "--max-moved 2 --swaps 0") == CommandResult { stdout }
  })
}

test "the largest numbers that a file may hold give exact figures" with scenarios {
  // Its meters times its trips is 2^56, and so is the sum of its people.
  huge = sketch.zones([("A", 72057594037927936), ("B", 1)])
    .in_a_row(meters: [268435456])
    .team("Many", 72057594037927935, "A")
    .team("One", 1, "B")
    .contact("Many", "One", trips: 268435456)
  with_tool(() => {
    output = plan_for(huge, "--max-moved 1 --steps 500 --swaps 10").stdout
    expect output.lines()[1..3] == [
      "Today         72,057,594,037,927,936             0  kept",
      "Tabu search                        0             1  kept",
    ]
    expect output.contains("People moved: 1 of 72057594037927936 (at most 1 allowed)")
  })
}
