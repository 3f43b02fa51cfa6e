import ./samples { five_needs }

// These tests are about the file's text, so they edit it, where other modules' tests use a Sketch.
const sample_file = `
  {
    "zones": [
      {"name": "West", "desks": 6}, {"name": "Middle", "desks": 4}, {"name": "East", "desks": 5}
    ],
    "walkways": [
      {"between": ["West", "Middle"], "meters": 10}, {"between": ["Middle", "East"], "meters": 20}
    ],
    "borders": [["West", "Middle"], ["Middle", "East"]],
    "teams": [
      {"name": "Sales", "people": 4, "zone": "West", "noise": "loud"},
      {"name": "Design", "people": 3, "zone": "Middle"},
      {"name": "Support", "people": 3, "zone": "East"},
      {"name": "Legal", "people": 2, "zone": "East", "noise": "quiet"}
    ],
    "contacts": [
      {"between": ["Sales", "Support"], "trips": 5}, {"between": ["Sales", "Legal"], "trips": 1}
    ]
  }
  `

// The same file, with these entries as its needs.
fn sample_file_with(needs: Str) -> Text {
  sample_file.replace(`"contacts":`, "\"needs\": [{needs}], \"contacts\":")
}

// Returns the message for the sample file after one edit.
fn refusal(written: Str, changed_to: Str) -> Text {
  _ = parse(sample_file.replace(written, changed_to)) catch e { return e.message }
  "accepted"
}

test "names become numbers, and each zone borders itself" {
  parsed = parse(sample_file)
  expect parsed.today() == [0, 1, 2, 2]
  expect parsed.teams.map(team => team.noise) == [:loud, :normal, :normal, :quiet]
  expect parsed.walkways[1] == Walkway { first: 1, second: 2, meters: 20 }
  expect parsed.borders.rows == [[1, 1, 0], [1, 1, 1], [0, 1, 1]]
  expect parsed.trips.rows[0] == [0, 0, 5, 1]
}

test "trips that are listed in both directions are added up" {
  parsed = parse(sample_file.replace(`["Sales", "Legal"]`, `["Support", "Sales"]`))
  expect parsed.trips.rows[0] == [0, 0, 6, 0]
}

test "a mistake in a name is refused" {
  expect refusal(`"Design"`, `"Sales"`) == `two teams are named "Sales"`
  expect refusal(`"Middle"`, `" "`) == "a zone has no name"
  expect refusal(`"zone": "West"`, `"zone": "west"`)
    == `the team "Sales" names an unknown zone, "west"`
  expect refusal(`"East"]]`, `"Roof"]]`) == `a border names an unknown zone, "Roof"`
  expect refusal(`"East"],`, `"Roof"],`) == `a walkway names an unknown zone, "Roof"`
  expect refusal(`"Legal"]`, `"Law"]`) == `a contact names an unknown team, "Law"`
  expect refusal(`"Legal"]`, `"Sales"]`) == `a contact names "Sales" twice`
}

test "a misspelled field can't turn a quiet team into a normal one" {
  expect refusal(`"noise": "quiet"`, `"nosie": "quiet"`).contains("nosie")
  expect refusal(`"quiet"`, `"silent"`).contains("teams[3].noise")
}

test "a number that's out of range is refused" {
  expect refusal(`"desks": 6`, `"desks": -1`).contains("zones[0].desks")
  expect refusal(`"people": 4`, `"people": 0`).contains("teams[0].people")
  expect refusal(`"meters": 10`, `"meters": 1.5`).contains("walkways[0].meters")

  too_many = "the people, meters or trips are too many to add up"
  expect refusal(`"people": 3`, `"people": 70000000000000000`) == too_many
  expect refusal(`"meters": 20`, `"meters": 70000000000000000`) == too_many
  expect refusal(`"trips": 5`, `"trips": 70000000000000000`) == too_many
}

test "a damaged file is read or refused, and never panics" (position: u16, new_byte: u8?) {
  whole: Text = if each(false, true) { sample_file_with(five_needs) } else { sample_file }
  var source = copy whole.bytes
  index = Int(position) % source.size
  if new_byte is some(byte) { source[index] = byte } else { source.truncate(index) }
  _ = parse(source) catch e { expect not e.message.is_empty() }
}

test "a walkway or a border from a zone to itself is refused" {
  expect refusal(`["Middle", "East"],`, `["East", "East"],`) == `a walkway names "East" twice`
  expect refusal(`["Middle", "East"]]`, `["East", "East"]]`) == `a border names "East" twice`
}

test "all five lists are required" {
  lists = ["zones", "walkways", "borders", "teams", "contacts"]
  missing = lists[each(0..5)]
  fields = lists.filter(name => name != missing).map(name => "\"{name}\": []")
  _ = parse("\{{fields.join(", ")}}") catch e {
    expect e.message.contains(missing)
    return
  }

  panic("the file was accepted")
}

test "a total may be 2^56, and no more" {
  // The other teams have 8 people. The other walkway has 10 meters, and there are 6 trips.
  limit = 1 << 56
  too_many = "the people, meters or trips are too many to add up"
  expect refusal(`"people": 4`, "\"people\": {limit - 8}") == "accepted"
  expect refusal(`"people": 4`, "\"people\": {limit - 7}") == too_many
  expect refusal(`"meters": 20`, "\"meters\": {limit / 6 - 10}") == "accepted"
  expect refusal(`"meters": 20`, "\"meters\": {limit / 6 - 9}") == too_many
}

// Returns the message for an entry that follows a good one.
fn need_refusal(entry: Str) -> Text {
  _ = parse(sample_file_with(`{"team": "Sales", "alone": true}, ` + entry)) catch e {
    return e.message
  }

  "accepted"
}

test "each kind of need is read, and the list may be empty or absent" {
  expect parse(sample_file_with(five_needs)).needs == [
    :only_in(3, Set.of([Size(2), 0])),
    :never_in(1, Set.of([Size(1), 0])),
    :alone(2),
    :at_most(2, 0, 10),
    :at_least(0, 3, 30),
  ]
  expect parse(sample_file_with("")).needs.is_empty() and parse(sample_file).needs.is_empty()
}

test "a need's names have to be known, different, and at least one" {
  field = each("only_in", "never_in")
  start = `{"team": "Legal", "` + field + `": `
  expect need_refusal(start + `["East", "Roof"]}`) == `needs[1] names an unknown zone, "Roof"`
  expect need_refusal(start + `["East", "West", "East"]}`) == `needs[1] names "East" twice`
  expect need_refusal(start + `[]}`) == "needs[1] names no zone"
  expect need_refusal(`{"team": "Law", "alone": true}`) == `needs[1] names an unknown team, "Law"`
  expect need_refusal(`{"between": ["Legal", "West"], "max_meters": 1}`)
    == `needs[1] names an unknown team, "West"`
  expect need_refusal(`{"between": ["Legal", "Legal"], "min_meters": 0}`)
    == `needs[1] names "Legal" twice`
}

test "an entry that isn't exactly one kind of need is refused" {
  entry = each(
    `{}`,
    `{"team": "Legal"}`,
    `{"alone": true}`,
    `{"team": "Legal", "alone": false}`,
    `{"team": "Legal", "only_in": ["East"], "alone": false}`,
    `{"team": "Legal", "only_in": ["East"], "never_in": ["West"]}`,
    `{"team": "Legal", "max_meters": 5}`,
    `{"between": ["Legal", "Sales"]}`,
    `{"between": ["Legal", "Sales"], "alone": true}`,
    `{"between": ["Legal", "Sales"], "max_meters": 9, "min_meters": 5}`,
    `{"team": "Legal", "between": ["Legal", "Sales"], "max_meters": 9}`,
  )
  expect need_refusal(entry).starts_with(`needs[1] has to be "team" with one of `)
}

test "a need's field can't be unknown, null or out of range" {
  start = `{"between": ["Legal", "Sales"], `
  expect need_refusal(start + `"max_meters": 0}`) == "accepted"
  expect need_refusal(start + `"max_meters": -1}`).contains("needs[1].max_meters")
  expect need_refusal(start + `"min_meters": 2.5}`).contains("needs[1].min_meters")
  expect need_refusal(start + `"max_meters": 0, "min_meters": null}`)
    .contains("needs[1].min_meters")
  expect need_refusal(start + `"max_meters": 0, "why": "audits"}`).ends_with("isn't allowed here")
}
