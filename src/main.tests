// These tests run the real main, and the real Python module, on a simulated machine.
import server/scenarios { CommandResult, run_command, write_file }
import ./samples {
  row_office, row_with_noise_clash, row_with_too_few_desks, row_with_west_overfull,
}
import ./sketch { Sketch }

pub fn with_tool(scene: fn()) { scenarios.run(main, autostart: false, scene) }

pub fn plan_for_file(file: Str, options: Str) -> CommandResult {
  write_file("office.json", file)
  run_command("office.json {options}")
}

pub fn plan_for(office: Sketch, options: Str) -> CommandResult {
  plan_for_file(office.file(), options)
}

test "a team isn't told to move if it could as well stay" with scenarios {
  // Once Apps is in the middle, Legal is as near to it from the east as from the west.
  office = `
    {
      "zones": [
        {"name": "West", "desks": 14}, {"name": "Middle", "desks": 18}, {"name": "East", "desks": 16}
      ],
      "walkways": [
        {"between": ["West", "Middle"], "meters": 25}, {"between": ["Middle", "East"], "meters": 25}
      ],
      "borders": [],
      "teams": [
        {"name": "Sales", "people": 6, "zone": "West"},
        {"name": "Apps", "people": 5, "zone": "West"},
        {"name": "Support", "people": 12, "zone": "Middle"},
        {"name": "Design", "people": 3, "zone": "Middle"},
        {"name": "Legal", "people": 7, "zone": "East"},
        {"name": "Product", "people": 6, "zone": "East"}
      ],
      "contacts": [
        {"between": ["Design", "Product"], "trips": 41},
        {"between": ["Apps", "Product"], "trips": 41},
        {"between": ["Apps", "Legal"], "trips": 25}
      ]
    }
    `
  with_tool(() => {
    output = plan_for_file(office, "--max-moved 39 --steps 1 --swaps 200").stdout
    expect output.lines()[3] == "Random swaps          1,650             8  kept"
    expect output.contains("Accepted: Random swaps\nPeople moved: 8 of 39 ")
  })
}

// Four zones in a row, with these desks. `lists` has the teams, the contacts and the needs.
fn wing(desks: [Int], lists: Str) -> Text {
  names = ["North", "Middle", "South", "Annex"]
  zones = List.filled_by(4, at => "\{\"name\": \"{names[at]}\", \"desks\": {desks[at]}}")
  ways = `
    "walkways": [
      {"between": ["North", "Middle"], "meters": 10},
      {"between": ["Middle", "South"], "meters": 15},
      {"between": ["South", "Annex"], "meters": 20}
    ],
    "borders": [["North", "Middle"], ["Middle", "South"]]
    `
  "\{\"zones\": [{zones.join(", ")}], {ways}, {lists}}"
}

test "a move that saves too little for its people is left out" with scenarios {
  lists = `
    "teams": [
      {"name": "Product", "people": 10, "zone": "North"},
      {"name": "Design", "people": 4, "zone": "South"},
      {"name": "Finance", "people": 6, "zone": "South"},
      {"name": "Legal", "people": 3, "zone": "Annex"}
    ],
    "contacts": [
      {"between": ["Product", "Design"], "trips": 40},
      {"between": ["Finance", "Legal"], "trips": 2}
    ],
    "needs": [{"between": ["Finance", "Legal"], "max_meters": 20}]
    `
  stdout = """
    Layout        Meters a week  People moved  Rules
    Today                 1,040             0  kept
    Tabu search              40             4  kept
    Random swaps          1,040             0  kept

    Accepted: Tabu search
    People moved: 4 of 23 (at most 7 allowed)

    Zone    Desks used  Team     People  Moves from
    North     14 of 14  Product      10
                        Design        4  South
    Middle      0 of 6
    South      6 of 14  Finance       6
    Annex       3 of 6  Legal         3

    Need                             Today  Plan
    Finance at most 20 m from Legal  20 m   20 m

    """
  with_tool(() => {
    expect plan_for_file(wing([14, 6, 14, 6], lists), "--max-moved 7 --swaps 0 --min-saving 20")
      == CommandResult { stdout }
  })
}

// Design's move would save 250 meters for each of its people, and Legal's 20.
const two_savings = `
  "teams": [
    {"name": "Product", "people": 10, "zone": "North"},
    {"name": "Design", "people": 4, "zone": "South"},
    {"name": "Finance", "people": 6, "zone": "South"},
    {"name": "Legal", "people": 3, "zone": "Annex"}
  ],
  "contacts": [
    {"between": ["Product", "Design"], "trips": 40},
    {"between": ["Finance", "Legal"], "trips": 3}
  ]
  `

test "a move that saves exactly enough is kept" with scenarios {
  stdout = """
    Layout        Meters a week  People moved  Rules
    Today                 1,060             0  kept
    Tabu search               0             7  kept
    Random swaps          1,060             0  kept

    Accepted: Tabu search
    People moved: 7 of 23 (at most 7 allowed)

    Zone    Desks used  Team     People  Moves from
    North     14 of 14  Product      10
                        Design        4  South
    Middle      0 of 6
    South      9 of 14  Finance       6
                        Legal         3  Annex
    Annex       0 of 6

    """
  with_tool(() => {
    expect plan_for_file(
      wing([14, 6, 14, 6], two_savings),
      "--max-moved 7 --swaps 0 --min-saving 20",
    ) == CommandResult { stdout }
  })
}

test "today is accepted if no move saves enough" with scenarios {
  stdout = """
    Layout        Meters a week  People moved  Rules
    Today                 1,060             0  kept
    Tabu search           1,060             0  kept
    Random swaps          1,060             0  kept

    Accepted: Today
    People moved: 0 of 23 (at most 7 allowed)

    Zone    Desks used  Team     People  Moves from
    North     10 of 14  Product      10
    Middle      0 of 6
    South     10 of 14  Design        4
                        Finance       6
    Annex       3 of 6  Legal         3

    """
  with_tool(() => {
    expect plan_for_file(
      wing([14, 6, 14, 6], two_savings),
      "--max-moved 7 --swaps 0 --min-saving 251",
    ) == CommandResult { stdout }
  })
}

test "two teams that follow each other both stay if they save too little together" with scenarios {
  lists = `
    "teams": [
      {"name": "Data", "people": 13, "zone": "North"},
      {"name": "Apps", "people": 5, "zone": "Middle"},
      {"name": "Testing", "people": 4, "zone": "Middle"},
      {"name": "Finance", "people": 11, "zone": "South"},
      {"name": "Legal", "people": 3, "zone": "Annex"}
    ],
    "contacts": [
      {"between": ["Apps", "Testing"], "trips": 70},
      {"between": ["Apps", "Data"], "trips": 6},
      {"between": ["Finance", "Legal"], "trips": 10}
    ]
    `
  stdout = """
    Layout        Meters a week  People moved  Rules
    Today                   260             0  kept
    Tabu search              60             3  kept
    Random swaps            260             0  kept

    Accepted: Tabu search
    People moved: 3 of 36 (at most 12 allowed)

    Zone    Desks used  Team     People  Moves from
    North     13 of 22  Data         13
    Middle      9 of 9  Apps          5
                        Testing       4
    South     14 of 14  Finance      11
                        Legal         3  Annex
    Annex       0 of 3

    """
  with_tool(() => {
    expect plan_for_file(wing([22, 9, 14, 3], lists), "--max-moved 12 --swaps 0 --min-saving 10")
      == CommandResult { stdout }
  })
}

test "leaving out one move can leave the next too little to save" with scenarios {
  lists = `
    "teams": [
      {"name": "Product", "people": 13, "zone": "North"},
      {"name": "Design", "people": 4, "zone": "Middle"},
      {"name": "Research", "people": 4, "zone": "Middle"},
      {"name": "Writers", "people": 4, "zone": "Middle"}
    ],
    "contacts": [
      {"between": ["Product", "Design"], "trips": 9},
      {"between": ["Design", "Research"], "trips": 6},
      {"between": ["Research", "Writers"], "trips": 3}
    ]
    `
  stdout = """
    Layout        Meters a week  People moved  Rules
    Today                    90             0  kept
    Tabu search              90             0  kept
    Random swaps             90             0  kept

    Accepted: Today
    People moved: 0 of 25 (at most 12 allowed)

    Zone    Desks used  Team      People  Moves from
    North     13 of 25  Product       13
    Middle    12 of 12  Design         4
                        Research       4
                        Writers        4
    South       0 of 4
    Annex       0 of 4

    """
  with_tool(() => {
    expect plan_for_file(wing([25, 12, 4, 4], lists), "--max-moved 12 --swaps 0 --min-saving 10")
      == CommandResult { stdout }
  })
}

test "the random swaps' moves have to save enough too" with scenarios {
  lists = `
    "teams": [
      {"name": "Product", "people": 10, "zone": "North"},
      {"name": "Legal", "people": 3, "zone": "North"},
      {"name": "Design", "people": 4, "zone": "South"},
      {"name": "Finance", "people": 9, "zone": "South"}
    ],
    "contacts": [
      {"between": ["Product", "Design"], "trips": 40},
      {"between": ["Finance", "Legal"], "trips": 1}
    ]
    `
  stdout = """
    Layout        Meters a week  People moved  Rules
    Today                 1,025             0  kept
    Tabu search           1,025             0  kept
    Random swaps             25             4  kept

    Accepted: Random swaps
    People moved: 4 of 26 (at most 7 allowed)

    Zone    Desks used  Team     People  Moves from
    North     17 of 18  Product      10
                        Legal         3
                        Design        4  South
    Middle      0 of 4
    South      9 of 17  Finance       9
    Annex       0 of 4

    """
  with_tool(() => {
    expect plan_for_file(wing([18, 4, 17, 4], lists), "--max-moved 7 --steps 0 --min-saving 10")
      == CommandResult { stdout }
  })
}

test "a bad least saving is refused as bad steps are" with scenarios {
  value = each("-5", "1.5", "far", "72057594037927937")
  office = wing([14, 6, 14, 6], two_savings)
  with_tool(() => {
    refused = plan_for_file(office, "--max-moved 7 --swaps 0 --min-saving {value}")
    stderr = plan_for_file(office, "--max-moved 7 --swaps 0 --steps {value}").stderr
      .replace("--steps", "--min-saving")
    expect refused == CommandResult { exit_code: 2, stderr } and stderr.contains("min-saving")
  })
}

test "a layout that breaks a need is shown without its small moves too" with scenarios {
  office = row_office().need(`{"team": "Legal", "never_in": ["East"]}`)
  (min_saving, figures) = each((16, " 80             6"), (17, "180             0"))
  with_tool(() => {
    outcome = plan_for(office, "--max-moved 6 --steps 0 --min-saving {min_saving}")
    expect outcome.exit_code == 1
    expect outcome.stdout.lines()[3]
      == "Random swaps            {figures}  broken: needs Legal never in East"
  })
}

// Data, Legal and Sales can only move, or stay, all together. That saves 20 meters a person.
const ring_office = `
  {
    "zones": [
      {"name": "North", "desks": 11}, {"name": "South", "desks": 11}, {"name": "Annex", "desks": 11}
    ],
    "walkways": [
      {"between": ["North", "South"], "meters": 10}, {"between": ["South", "Annex"], "meters": 10},
      {"between": ["North", "Annex"], "meters": 10}
    ],
    "borders": [],
    "teams": [
      {"name": "Reception", "people": 1, "zone": "North"},
      {"name": "Lab", "people": 1, "zone": "South"}, {"name": "Mail", "people": 1, "zone": "Annex"},
      {"name": "Data", "people": 10, "zone": "North"},
      {"name": "Legal", "people": 10, "zone": "South"},
      {"name": "Sales", "people": 10, "zone": "Annex"}
    ],
    "contacts": [
      {"between": ["Data", "Lab"], "trips": 20}, {"between": ["Legal", "Mail"], "trips": 20},
      {"between": ["Sales", "Reception"], "trips": 20}
    ],
    "needs": [
      {"team": "Reception", "only_in": ["North"]}, {"team": "Lab", "only_in": ["South"]},
      {"team": "Mail", "only_in": ["Annex"]}
    ]
  }
  `

test "moves that save too little all together are all left out" with scenarios {
  stdout = """
    Layout        Meters a week  People moved  Rules
    Today                   600             0  kept
    Tabu search             600             0  kept
    Random swaps            600             0  kept

    Accepted: Today
    People moved: 0 of 33 (at most 30 allowed)

    Zone   Desks used  Team       People  Moves from
    North    11 of 11  Reception       1
                       Data           10
    South    11 of 11  Lab             1
                       Legal          10
    Annex    11 of 11  Mail            1
                       Sales          10

    Need                     Today  Plan
    Reception only in North  North  North
    Lab only in South        South  South
    Mail only in Annex       Annex  Annex

    """
  with_tool(() => {
    expect plan_for_file(ring_office, "--max-moved 30 --swaps 0 --min-saving 21")
      == CommandResult { stdout }
  })
}

test "moves that save exactly enough all together are kept" with scenarios {
  stdout = """
    Layout        Meters a week  People moved  Rules
    Today                   600             0  kept
    Tabu search               0            30  kept
    Random swaps            600             0  kept

    Accepted: Tabu search
    People moved: 30 of 33 (at most 30 allowed)

    Zone   Desks used  Team       People  Moves from
    North    11 of 11  Reception       1
                       Sales          10  Annex
    South    11 of 11  Lab             1
                       Data           10  North
    Annex    11 of 11  Mail            1
                       Legal          10  South

    Need                     Today  Plan
    Reception only in North  North  North
    Lab only in South        South  South
    Mail only in Annex       Annex  Annex

    """
  with_tool(() => {
    expect plan_for_file(ring_office, "--max-moved 30 --swaps 0 --min-saving 20")
      == CommandResult { stdout }
  })
}

// The random swaps move T1 to D, which saves 50 meters, and T3 to B, which adds 50. Once T3 stays,
// T1's move saves 30.
test "a move that adds walking doesn't take a good one with it" with scenarios {
  option = each("", " --min-saving 1", " --min-saving 15")
  office = `
    {
      "zones": [
        {"name": "A", "desks": 20}, {"name": "B", "desks": 20}, {"name": "C", "desks": 20},
        {"name": "D", "desks": 20}
      ],
      "walkways": [
        {"between": ["A", "B"], "meters": 10}, {"between": ["B", "C"], "meters": 10},
        {"between": ["C", "D"], "meters": 10}
      ],
      "borders": [],
      "teams": [
        {"name": "T0", "people": 2, "zone": "B"}, {"name": "T1", "people": 2, "zone": "A"},
        {"name": "T2", "people": 2, "zone": "D"}, {"name": "T3", "people": 2, "zone": "C"},
        {"name": "T4", "people": 2, "zone": "B"}, {"name": "T5", "people": 2, "zone": "B"}
      ],
      "contacts": [
        {"between": ["T3", "T5"], "trips": 3}, {"between": ["T3", "T2"], "trips": 8},
        {"between": ["T2", "T1"], "trips": 5}, {"between": ["T5", "T0"], "trips": 6}
      ]
    }
    `
  stdout = """
    Layout        Meters a week  People moved  Rules
    Today                   260             0  kept
    Tabu search             260             0  kept
    Random swaps             80             4  kept

    Accepted: Random swaps
    People moved: 4 of 12 (at most 12 allowed)

    Zone  Desks used  Team  People  Moves from
    A        0 of 20
    B        6 of 20  T0         2
                      T4         2
                      T5         2
    C        4 of 20  T2         2  D
                      T3         2
    D        2 of 20  T1         2  A

    """
  with_tool(() => {
    expect plan_for_file(office, "--max-moved 12 --steps 0 --swaps 200{option}")
      == CommandResult { stdout }
  })
}
