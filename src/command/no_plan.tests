// What a run says when it finds no plan, with a reason and without one.
import server/scenarios { CommandResult }
import ../main { plan_for, with_tool }
import ../samples { row_office, row_with_noise_clash, row_with_too_few_desks, tight_office, wing }

const no_reason =
  "; the search may have missed one, so try another --seed or a higher --max-moved\n"

test "says what's broken, and shows no plan, if it finds none" with scenarios {
  with_tool(() => {
    crowded = plan_for(row_with_too_few_desks(), "--max-moved 12")
    expect crowded.exit_code == 1 and not crowded.stdout.contains("Accepted")
    expect crowded.stdout.contains("broken: West has 4 people and 1 desk\n")
    expect crowded.stderr
      == "neighbors: found no plan that keeps the rules and moves at most 12 people{no_reason}"

    noisy = plan_for(row_with_noise_clash(), "--max-moved 1")
    expect noisy.exit_code == 1
    expect noisy.stdout.contains("broken: Legal (quiet) borders Sales (loud)\n")
  })
}

test "there's no plan if the needs move more people than allowed" with scenarios {
  office = wing(desks: [10, 6, 6, 6])
    .team("Lab", 4, "North")
    .team("Legal", 3, "North")
    .contact("Lab", "Legal", trips: 5)
    .need(`{"team": "Lab", "only_in": ["Annex"]}`)
    .need(`{"team": "Lab", "never_in": ["North"]}`)
    .need(`{"team": "Legal", "never_in": ["North"]}`)
  stdout = """
    Layout        Meters a week  People moved  Rules
    Today                     0             0  broken: needs Lab only in Annex
    Tabu search               0             0  broken: needs Lab only in Annex
    Random swaps              0             0  broken: needs Lab only in Annex

    Need                  Today
    Lab only in Annex     North (broken)
    Lab never in North    North (broken)
    Legal never in North  North (broken)

    """
  stderr = "neighbors: found no plan that keeps the rules and moves at most 6 people; "
    + "the needs move at least 7\n"
  with_tool(() => {
    expect plan_for(office, "--max-moved 6 --swaps 0 --steps 0")
      == CommandResult { exit_code: 1, stdout, stderr }
  })
}

test "there's no plan if no zone that a team may use seats it" with scenarios {
  office = wing(desks: [10, 6, 6, 6])
    .team("Lab", 9, "North")
    .need(`{"team": "Lab", "only_in": ["South", "Annex"]}`)
  stdout = """
    Layout        Meters a week  People moved  Rules
    Today                     0             0  broken: needs Lab only in South or Annex
    Tabu search               0             0  broken: needs Lab only in South or Annex
    Random swaps              0             0  broken: needs Lab only in South or Annex

    Need                        Today
    Lab only in South or Annex  North (broken)

    """
  stderr = "neighbors: found no plan that keeps the rules and moves at most 5 people; "
    + "no zone that Lab may use seats 9\n"
  with_tool(() => {
    expect plan_for(office, "--max-moved 5 --swaps 0 --steps 0")
      == CommandResult { exit_code: 1, stdout, stderr }
  })
}

test "the needs' numbers and the reasons' have thousands commas" with scenarios {
  (desks, reason) = each(
    (1199, "; no zone that Lab may use seats 1,200\n"),
    (1200, "; the needs move at least 1,200\n"),
  )
  office = wing(desks: [1200, desks, 0, 3])
    .with_meters("South", "Annex", 2000)
    .team("Lab", 1200, "North")
    .team("Legal", 3, "Annex")
    .need(`{"team": "Lab", "never_in": ["North"]}`)
    .need(`{"between": ["Lab", "Legal"], "max_meters": 1000}`)
    .need(`{"between": ["Legal", "Lab"], "min_meters": 2000}`)
  with_tool(() => {
    outcome = plan_for(office, "--max-moved 9 --steps 10 --swaps 0")
    expect outcome.stderr.ends_with(reason)
    expect outcome.stdout.lines()[7..] == [
      "Lab at most 1,000 m from Legal   2,025 m (broken)",
      "Legal at least 2,000 m from Lab  2,025 m",
    ]
  })
}

test "needs that contradict each other just leave no plan" with scenarios {
  needs = `{"team": "Legal", "alone": true}, {"between": ["Legal", "Design"], "max_meters": 0}`
  with_tool(() => {
    outcome = plan_for(row_office().need(needs), "--max-moved 12")
    expect outcome.exit_code == 1
    expect outcome.stderr
      == "neighbors: found no plan that keeps the rules and moves at most 12 people{no_reason}"
  })
}

test "with no plan and no reason, it says that the search may have missed one" with scenarios {
  stdout = """
    Layout        Meters a week  People moved  Rules
    Today                   110             0  broken: needs Lab only in South
    Tabu search             110             0  broken: needs Lab only in South
    Random swaps            110             0  broken: needs Lab only in South

    Need               Today
    Lab only in South  North (broken)

    """
  stderr = "neighbors: found no plan that keeps the rules and moves at most 36 people{no_reason}"
  with_tool(() => {
    expect plan_for(tight_office(), "--max-moved 36 --steps 0 --swaps 0")
      == CommandResult { exit_code: 1, stdout, stderr }
  })
}
