// Bad input exits with 2, and a wrong answer from Python with 3.
import server/scenarios { CommandResult, run_command }
import ../main { plan_for, plan_for_file, with_tool }
import ../old_module { Seating }
import ../samples { row_office, wing }
import ../sketch

test "a mistake in the input exits with 2" with scenarios {
  with_tool(() => {
    expect run_command("x --max-moved 1")
      == CommandResult { exit_code: 2, stderr: "neighbors: \"x\": no such file or folder\n" }
    cut_off = sketch.zones([("West", 6), ("Middle", 4), ("East", 5)]).walkway("West", "Middle", 10)
    expect plan_for(cut_off, "--max-moved 1") == CommandResult {
      exit_code: 2,
      stderr: "neighbors: no walkways lead from \"West\" to \"East\"\n",
    }

    expect plan_for_file("[", "--max-moved 1").exit_code == 2
    expect plan_for(row_office(), "--max-moved -1").exit_code == 2
    expect plan_for(row_office(), "").exit_code == 2
  })
}

test "a need that names an unknown zone exits with 2" with scenarios {
  office = wing(desks: [10, 6, 6, 6])
    .team("Lab", 4, "North")
    .need(`{"team": "Lab", "never_in": ["Basement"]}`)
  stderr = "neighbors: needs[0] names an unknown zone, \"Basement\"\n"
  with_tool(() => {
    expect plan_for(office, "--max-moved 4 --swaps 0") == CommandResult { exit_code: 2, stderr }
  })
}

test "a zone that's cut off exits with 2, even if it borders another" with scenarios {
  office = sketch.zones([("North", 10), ("Middle", 8), ("South", 6)])
    .walkway("North", "Middle", meters: 12)
    .border("North", "Middle")
    .border("Middle", "South")
    .team("Sales", 7, "North", :loud)
    .team("Legal", 3, "Middle", :quiet)
    .team("Finance", 4, "Middle")
    .contact("Legal", "Finance", trips: 10)
    .contact("Sales", "Finance", trips: 15)
  stderr = "neighbors: no walkways lead from \"North\" to \"South\"\n"
  with_tool(() => {
    expect plan_for(office, "--max-moved 5") == CommandResult { exit_code: 2, stderr }
  })
}

test "a misspelled field is named, and exits with 2" with scenarios {
  office = sketch.zones([("North", 10), ("Middle", 8), ("South", 6)])
    .in_a_row(meters: [12, 12])
    .border("North", "Middle")
    .border("Middle", "South")
    .team("Legal", 3, "Middle", :quiet)
  with_tool(() => {
    refused = plan_for_file(office.file().replace("noise", "nosie"), "--max-moved 5")
    expect refused.exit_code == 2 and refused.stdout == "" and refused.stderr.contains("nosie")
  })
}

test "nonsense from Python exits with 3" with scenarios {
  Seating.random_swaps.answer_next([0])
  stderr = "neighbors: the Python module failed: its layout doesn't give each team a zone\n"
  with_tool(() => {
    expect plan_for(row_office(), "--max-moved 1") == CommandResult { exit_code: 3, stderr }
  })
}

test "wrong distances from Python exit with 3, and no figure is printed" with scenarios {
  Seating.walking_distances.answer_next([[0, 10, 10], [10, 0, 20], [10, 20, 0]])
  stderr = "neighbors: the Python module failed: its distances aren't the shortest walks\n"
  with_tool(() => {
    expect plan_for(row_office(), "--max-moved 6") == CommandResult { exit_code: 3, stderr }
  })
}
