// Words the comparison and the seating plan for the designer.
import unicode
import ./needless { Limits }
import ./obstacle
import ./office { Need, Office, Team }
import ./plan { Candidate, Comparison, Source }
import ./score { Floor }

table title(source: Source) -> Str {
  :today        => "Today"
  :tabu_search  => "Tabu search"
  :random_swaps => "Random swaps"
}

fn either_of(office: Office, zones: Set<Size>) -> Text {
  zones.map(zone => office.zones[zone].name).join(" or ")
}

fn wording(office: Office, need: Need) -> Text {
  teams = office.teams
  match need {
    :only_in(team, zones) => "{teams[team].name} only in {either_of(office, zones)}"
    :never_in(team, zones) => "{teams[team].name} never in {either_of(office, zones)}"
    :alone(team) => "{teams[team].name} alone"
    :at_most(first, second, meters) =>
      "{teams[first].name} at most {meters.with_commas()} m from {teams[second].name}"
    :at_least(first, second, meters) =>
      "{teams[first].name} at least {meters.with_commas()} m from {teams[second].name}"
  }
}

fn verdict(office: Office, candidate: Candidate) -> Text {
  breach = candidate.breach else return "kept"
  match breach {
    :overfull(number) => {
      zone = office.zones[number]
      people = office.people_in(candidate.layout, number).with_noun("person", "people")
      "broken: {zone.name} has {people} and {zone.desks.with_noun("desk", "desks")}"
    }
    :noisy(quiet, loud) =>
      "broken: {office.teams[quiet].name} (quiet) borders {office.teams[loud].name} (loud)"
    :unmet(number) => "broken: needs {wording(office, office.needs[number])}"
    :moves_too_many => "broken: too many people move"
  }
}

pub fn scores(comparison: Comparison) -> Text {
  var rows: List<List<Text>> = [["Layout", "Meters a week", "People moved", "Rules"]]
  for candidate in comparison.candidates {
    rows.push([
      title(candidate.source),
      candidate.score.walking.with_commas(),
      candidate.score.moved.with_commas(),
      verdict(comparison.floor.office, candidate),
    ])
  }

  unicode.format_table(rows, [:left, :right, :right])
}

// The teams among the first `count` that a layout puts in a zone.
spec fn teams_in(office: Office, layout: [Size], zone: Size, count: Int) -> [Team] {
  if count <= 0 or count > office.teams.size or count > layout.size { return [] }
  earlier = teams_in(office, layout, zone, count - 1)
  if layout[count - 1] == zone { earlier + [office.teams[count - 1]] } else { earlier }
}

// The row tells the movers who the team is, how many they are, and where they sit if they move.
spec fn lists(row: [Text], office: Office, team: Team, zone: Size) -> Bool {
  row.size == (if team.today == zone { 4 } else { 5 })
    and row[2].starts_with(team.name)
    and row[3] == "{team.people}"
    and if team.today != zone {
      office.zones.get(team.today) is some(origin) and row[4] == origin.name
    }
}

// Returns a row for each team in the zone. A corridor, which has no desks, gets none.
fn zone_rows(office: Office, layout: [Size], number: Size) -> List<List<Text>> {
  require office.seats_every_team(layout), number < office.zones.size

  spec teams = teams_in(office, layout, number, layout.size)
  spec desks = office.zones[number].desks
  claim result.size == max(teams.size, if desks > 0 { 1 } else { 0 })
  claim every at, team in teams { lists(result[at], office, team, number) }
  claim if result.first() is some(row) {
    row.size >= 2
      and row[0] == office.zones[number].name
      and row[1] == "{office.seated(layout, number, layout.size)} of {desks}"
  }

  var rows = List<List<Text>>()
  for index, team in office.teams {
    invariant rows.size == teams_in(office, layout, number, index).size
    invariant every at, listed in teams_in(office, layout, number, index) {
      lists(rows[at], office, listed, number)
    }

    if layout[index] != number { continue }
    label: Text = if team.noise == :normal { team.name } else { "{team.name} ({team.noise.name})" }
    var row: List<Text> = ["", "", label, "{team.people}"]
    if team.today != number { row.push(office.zones[team.today].name) }
    rows.push(row)
  }

  zone = office.zones[number]
  if rows.is_empty() {
    if zone.desks == 0 { return rows }
    rows.push(["", ""])
  }

  rows[0][0] = zone.name
  rows[0][1] = "{office.people_in(layout, number)} of {zone.desks}"
  rows
}

pub fn seating_plan(comparison: Comparison, accepted: Candidate) -> Text {
  spec limits = Limits { max_moved: comparison.max_moved }

  // No caller can present a plan that breaks a rule, has wrong figures or moves a team for nothing.
  proved require plan.is_allowed(comparison.floor, accepted.layout, comparison.max_moved)
  proved require comparison.floor.is_score_of(accepted.layout, accepted.score)
  proved require needless.has_no_needless_move(comparison.floor, limits, accepted.layout)
  claim before zone_rows(listed, layout, _) {
    identical(listed, comparison.floor.office) and layout == accepted.layout
  }

  office = comparison.floor.office
  var rows: List<List<Text>> = [["Zone", "Desks used", "Team", "People", "Moves from"]]
  for zone in 0..office.zones.size { rows.append(zone_rows(office, accepted.layout, zone)) }

  everyone = office.teams.sum(team => team.people)
  """
    Accepted: {title(accepted.source)}
    People moved: {accepted.score.moved} of {everyone} (at most {comparison.max_moved} allowed)

    {unicode.format_table(rows, [:left, :right, :left, :right])}
    """
}

// Says what a layout does about a need.
fn outcome(floor: Floor, layout: [Size], need: Need) -> Text {
  is_met = plan.is_met(floor, layout, need)
  fact: Text = match need {
    :only_in(team, _) | :never_in(team, _) => floor.office.zones[layout[team]].name
    :alone(_) => if is_met { "alone" } else { "shared" }
    :at_most(first, second, _) | :at_least(first, second, _) =>
      "{floor.distances.at(layout[first], layout[second]).with_commas()} m"
  }

  if is_met { fact } else { "{fact} (broken)" }
}

// Returns a blank line and the table of needs, or nothing if the office has none.
pub fn needs(comparison: Comparison) -> Text {
  floor = comparison.floor
  if floor.office.needs.is_empty() { return "" }

  var header: List<Text> = ["Need", "Today"]
  var layouts: List<List<Size>> = [comparison.today().layout]
  if comparison.accepted() is some(accepted) {
    header.push("Plan")
    layouts.push(accepted.layout)
  }

  var rows: List<List<Text>> = [header]
  for need in floor.office.needs {
    rows.push([wording(floor.office, need)] + layouts.map(layout => outcome(floor, layout, need)))
  }

  "\n{unicode.format_table(rows, [])}"
}

// Says why no layout could keep the rules, if there's a plain reason.
pub fn reason_for_no_plan(floor: Floor, max_moved: Size) -> Text? {
  claim if result is not none { obstacle.is_hopeless(floor, max_moved) }

  match try obstacle.find(floor, max_moved) {
    :too_large(number) => {
      team = floor.office.teams[number]
      "no zone that {team.name} may use seats {team.people.with_commas()}"
    }
    :needs_move(people) => "the needs move at least {people.with_commas()}"
  }
}

// The message for when no layout that was found keeps the rules.
pub fn no_plan(max_moved: Size, reason: Text?) -> Text {
  limit = max_moved.with_noun("person", "people")
  ending =
    reason else "the search may have missed one, so try another --seed or a higher --max-moved"
  "found no plan that keeps the rules and moves at most {limit}; {ending}"
}
