// What a run with a plan prints.
import server/scenarios { CommandResult }
import ../main { plan_for, with_tool }
import ../samples { row_office }
import ../sketch

test "prints the layouts' scores and the seating plan" with scenarios {
  expected = """
    Layout        Meters a week  People moved  Rules
    Today                   180             0  kept
    Tabu search              80             6  kept
    Random swaps             80             6  kept

    Accepted: Tabu search
    People moved: 6 of 12 (at most 6 allowed)

    Zone    Desks used  Team           People  Moves from
    West        4 of 6  Sales (loud)        4
    Middle      3 of 4  Support             3  East
    East        5 of 5  Design              3  Middle
                        Legal (quiet)       2

    """
  with_tool(() => {
    expect plan_for(row_office(), "--max-moved 6") == CommandResult { stdout: expected }
  })
}

test "an empty zone is listed only if it has desks" with scenarios {
  // Everyone fits in the west, and nobody minds the noise there.
  office = row_office().with_desks("West", 12).with_desks("Middle", 0).with_noise("Legal", :normal)
  expected = """
    Zone  Desks used  Team          People  Moves from
    West    12 of 12  Sales (loud)       4
                      Design             3  Middle
                      Support            3  East
                      Legal              2  East
    East      0 of 5

    """
  with_tool(() => {
    expect plan_for(office, "--max-moved 8").stdout.split_text("\n\n").last() == expected
  })
}

test "an empty office has an empty plan" with scenarios {
  empty = sketch.zones([])
  with_tool(() => {
    expect plan_for(empty, "--max-moved 5").stdout.contains("People moved: 0 of 0 ")
  })
}
