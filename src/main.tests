// These tests run the real main, and the real Python module, on a simulated machine.
import server/scenarios { CommandResult, run_command, write_file }
import ./samples {
  row_office, row_with_noise_clash, row_with_too_few_desks, row_with_west_overfull,
}
import ./sketch { Sketch }

pub fn with_tool(scene: fn()) { scenarios.run(main, autostart: false, scene) }

pub fn plan_for_file(file: Str, options: Str) -> CommandResult {
  write_file("office.json", file)
  run_command("office.json {options}")
}

pub fn plan_for(office: Sketch, options: Str) -> CommandResult {
  plan_for_file(office.file(), options)
}

// Four zones in a row, with these desks. `lists` has the teams, the contacts and the needs.
fn wing(desks: [Int], lists: Str) -> Text {
  names = ["North", "Middle", "South", "Annex"]
  zones = List.filled_by(4, at => "\{\"name\": \"{names[at]}\", \"desks\": {desks[at]}}")
  ways = `
    "walkways": [
      {"between": ["North", "Middle"], "meters": 10},
      {"between": ["Middle", "South"], "meters": 15},
      {"between": ["South", "Annex"], "meters": 20}
    ],
    "borders": [["North", "Middle"], ["Middle", "South"]]
    `
  "\{\"zones\": [{zones.join(", ")}], {ways}, {lists}}"
}

test "a move that saves too little for its people is left out" with scenarios {
  lists = `
    "teams": [
      {"name": "Product", "people": 10, "zone": "North"},
      {"name": "Design", "people": 4, "zone": "South"},
      {"name": "Finance", "people": 6, "zone": "South"},
      {"name": "Legal", "people": 3, "zone": "Annex"}
    ],
    "contacts": [
      {"between": ["Product", "Design"], "trips": 40},
      {"between": ["Finance", "Legal"], "trips": 2}
    ],
    "needs": [{"between": ["Finance", "Legal"], "max_meters": 20}]
    `
  stdout = """
    Layout        Meters a week  People moved  Rules
    Today                 1,040             0  kept
    Tabu search              40             4  kept
    Random swaps          1,040             0  kept

    Accepted: Tabu search
    People moved: 4 of 23 (at most 7 allowed)

    Zone    Desks used  Team     People  Moves from
    North     14 of 14  Product      10
                        Design        4  South
    Middle      0 of 6
    South      6 of 14  Finance       6
    Annex       3 of 6  Legal         3

    Need                             Today  Plan
    Finance at most 20 m from Legal  20 m   20 m

    """
  with_tool(() => {
    expect plan_for_file(wing([14, 6, 14, 6], lists), "--max-moved 7 --swaps 0 --min-saving 20")
      == CommandResult { stdout }
  })
}

// Design's move would save 250 meters for each of its people, and Legal's 20.
const two_savings = `
  "teams": [
    {"name": "Product", "people": 10, "zone": "North"},
    {"name": "Design", "people": 4, "zone": "South"},
    {"name": "Finance", "people": 6, "zone": "South"},
    {"name": "Legal", "people": 3, "zone": "Annex"}
  ],
  "contacts": [
    {"between": ["Product", "Design"], "trips": 40},
    {"between": ["Finance", "Legal"], "trips": 3}
  ]
  `

test "a move that saves exactly enough is kept" with scenarios {
  stdout = """
    Layout        Meters a week  People moved  Rules
    Today                 1,060             0  kept
    Tabu search               0             7  kept
    Random swaps          1,060             0  kept

    Accepted: Tabu search
    People moved: 7 of 23 (at most 7 allowed)

    Zone    Desks used  Team     People  Moves from
    North     14 of 14  Product      10
                        Design        4  South
    Middle      0 of 6
    South      9 of 14  Finance       6
                        Legal         3  Annex
    Annex       0 of 6

    """
  with_tool(() => {
    expect plan_for_file(
      wing([14, 6, 14, 6], two_savings),
      "--max-moved 7 --swaps 0 --min-saving 20",
    ) == CommandResult { stdout }
  })
}

test "today is accepted if no move saves enough" with scenarios {
  stdout = """
    Layout        Meters a week  People moved  Rules
    Today                 1,060             0  kept
    Tabu search           1,060             0  kept
    Random swaps          1,060             0  kept

    Accepted: Today
    People moved: 0 of 23 (at most 7 allowed)

    Zone    Desks used  Team     People  Moves from
    North     10 of 14  Product      10
    Middle      0 of 6
    South     10 of 14  Design        4
                        Finance       6
    Annex       3 of 6  Legal         3

    """
  with_tool(() => {
    expect plan_for_file(
      wing([14, 6, 14, 6], two_savings),
      "--max-moved 7 --swaps 0 --min-saving 251",
    ) == CommandResult { stdout }
  })
}

test "two teams that follow each other both stay if they save too little together" with scenarios {
  lists = `
    "teams": [
      {"name": "Data", "people": 13, "zone": "North"},
      {"name": "Apps", "people": 5, "zone": "Middle"},
      {"name": "Testing", "people": 4, "zone": "Middle"},
      {"name": "Finance", "people": 11, "zone": "South"},
      {"name": "Legal", "people": 3, "zone": "Annex"}
    ],
    "contacts": [
      {"between": ["Apps", "Testing"], "trips": 70},
      {"between": ["Apps", "Data"], "trips": 6},
      {"between": ["Finance", "Legal"], "trips": 10}
    ]
    `
  stdout = """
    Layout        Meters a week  People moved  Rules
    Today                   260             0  kept
    Tabu search              60             3  kept
    Random swaps            260             0  kept

    Accepted: Tabu search
    People moved: 3 of 36 (at most 12 allowed)

    Zone    Desks used  Team     People  Moves from
    North     13 of 22  Data         13
    Middle      9 of 9  Apps          5
                        Testing       4
    South     14 of 14  Finance      11
                        Legal         3  Annex
    Annex       0 of 3

    """
  with_tool(() => {
    expect plan_for_file(wing([22, 9, 14, 3], lists), "--max-moved 12 --swaps 0 --min-saving 10")
      == CommandResult { stdout }
  })
}

test "leaving out one move can leave the next too little to save" with scenarios {
  lists = `
    "teams": [
      {"name": "Product", "people": 13, "zone": "North"},
      {"name": "Design", "people": 4, "zone": "Middle"},
      {"name": "Research", "people": 4, "zone": "Middle"},
      {"name": "Writers", "people": 4, "zone": "Middle"}
    ],
    "contacts": [
      {"between": ["Product", "Design"], "trips": 9},
      {"between": ["Design", "Research"], "trips": 6},
      {"between": ["Research", "Writers"], "trips": 3}
    ]
    `
  stdout = """
    Layout        Meters a week  People moved  Rules
    Today                    90             0  kept
    Tabu search              90             0  kept
    Random swaps             90             0  kept

    Accepted: Today
    People moved: 0 of 25 (at most 12 allowed)

    Zone    Desks used  Team      People  Moves from
    North     13 of 25  Product       13
    Middle    12 of 12  Design         4
                        Research       4
                        Writers        4
    South       0 of 4
    Annex       0 of 4

    """
  with_tool(() => {
    expect plan_for_file(wing([25, 12, 4, 4], lists), "--max-moved 12 --swaps 0 --min-saving 10")
      == CommandResult { stdout }
  })
}

test "the random swaps' moves have to save enough too" with scenarios {
  lists = `
    "teams": [
      {"name": "Product", "people": 10, "zone": "North"},
      {"name": "Legal", "people": 3, "zone": "North"},
      {"name": "Design", "people": 4, "zone": "South"},
      {"name": "Finance", "people": 9, "zone": "South"}
    ],
    "contacts": [
      {"between": ["Product", "Design"], "trips": 40},
      {"between": ["Finance", "Legal"], "trips": 1}
    ]
    `
  stdout = """
    Layout        Meters a week  People moved  Rules
    Today                 1,025             0  kept
    Tabu search           1,025             0  kept
    Random swaps             25             4  kept

    Accepted: Random swaps
    People moved: 4 of 26 (at most 7 allowed)

    Zone    Desks used  Team     People  Moves from
    North     17 of 18  Product      10
                        Legal         3
                        Design        4  South
    Middle      0 of 4
    South      9 of 17  Finance       9
    Annex       0 of 4

    """
  with_tool(() => {
    expect plan_for_file(wing([18, 4, 17, 4], lists), "--max-moved 7 --steps 0 --min-saving 10")
      == CommandResult { stdout }
  })
}

test "a bad least saving is refused as bad steps are" with scenarios {
  value = each("-5", "1.5", "far", "72057594037927937")
  office = wing([14, 6, 14, 6], two_savings)
  with_tool(() => {
    refused = plan_for_file(office, "--max-moved 7 --swaps 0 --min-saving {value}")
    stderr = plan_for_file(office, "--max-moved 7 --swaps 0 --steps {value}").stderr
      .replace("--steps", "--min-saving")
    expect refused == CommandResult { exit_code: 2, stderr } and stderr.contains("min-saving")
  })
}

test "a layout that breaks a need is shown without its small moves too" with scenarios {
  office = row_office().need(`{"team": "Legal", "never_in": ["East"]}`)
  (min_saving, figures) = each((16, " 80             6"), (17, "180             0"))
  with_tool(() => {
    outcome = plan_for(office, "--max-moved 6 --steps 0 --min-saving {min_saving}")
    expect outcome.exit_code == 1
    expect outcome.stdout.lines()[3]
      == "Random swaps            {figures}  broken: needs Legal never in East"
  })
}
