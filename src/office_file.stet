// Reads the designer's JSON file, checks it, and replaces its names with numbers.
import json { Json }
import ./office { Need, Noise, Office, Team, Walkway, Zone }
import ./pair_table { PairTable }

type Positive = Size where it >= 1
type Meters = Int where it >= 0

data TeamEntry { name: Text, people: Positive, zone: Text, noise: Noise = :normal }
data WalkwayEntry { between: (Text, Text), meters: Size }
data ContactEntry { between: (Text, Text), trips: Size }

// Which fields are there tells the kind of need.
data NeedEntry {
  team: Text?,
  only_in: List<Text>?,
  never_in: List<Text>?,
  alone: Bool?,
  between: (Text, Text)?,
  max_meters: Meters?,
  min_meters: Meters?,
}

NeedEntry is Json { null_is_none = false }

data OfficeFile is Json {
  zones: List<Zone>,
  walkways: List<WalkwayEntry>,
  // This has no default, since forgetting it would silently let loud teams beside quiet ones.
  borders: List<(Text, Text)>,
  teams: List<TeamEntry>,
  contacts: List<ContactEntry>,
  needs: List<NeedEntry> = [],
}

pub data InvalidOffice { message: Text }

// The numbers of the zones, or of the teams.
type Names { kind: Text, numbers: Map<Text, Size> }

fn Names.new(kind: Str, names: [Text]) -> Names {
  var numbers = Map<Text, Size>()
  for number, name in names {
    if name.is_blank() { fail InvalidOffice { message: "a {kind} has no name" } }
    if numbers.has(name) {
      fail InvalidOffice { message: "two {kind}s are named \"{name}\"" }
    }

    numbers[name] = number
  }

  Names { kind, numbers }
}

fn Names.find(self, name: Str, named_by: Str) -> Size {
  @numbers.get(name)
    else fail InvalidOffice { message: "{named_by} names an unknown {@kind}, \"{name}\"" }
}

fn Names.find_pair(self, pair: (Text, Text), named_by: Str) -> (Size, Size) {
  if pair.0 == pair.1 {
    fail InvalidOffice { message: "{named_by} names \"{pair.0}\" twice" }
  }

  (@find(pair.0, named_by), @find(pair.1, named_by))
}

fn Names.find_all(self, names: [Text], named_by: Str) -> Set<Size> {
  if names.is_empty() {
    fail InvalidOffice { message: "{named_by} names no {@kind}" }
  }

  var numbers = Set<Size>()
  for name in names {
    is_new = numbers.add(@find(name, named_by))
    if not is_new {
      fail InvalidOffice { message: "{named_by} names \"{name}\" twice" }
    }
  }

  numbers
}

fn NeedEntry.numbered(self, label: Str, teams: Names, zones: Names) -> Need {
  match (@team, @only_in, @never_in, @alone, @between, @max_meters, @min_meters) {
    (some(team), some(names), none, none, none, none, none) =>
      :only_in(teams.find(team, label), zones.find_all(names, label))
    (some(team), none, some(names), none, none, none, none) =>
      :never_in(teams.find(team, label), zones.find_all(names, label))
    (some(team), none, none, some(true), none, none, none) => :alone(teams.find(team, label))
    (none, none, none, none, some(pair), some(meters), none) => {
      (first, second) = teams.find_pair(pair, label)
      :at_most(first, second, meters)
    }
    (none, none, none, none, some(pair), none, some(meters)) => {
      (first, second) = teams.find_pair(pair, label)
      :at_least(first, second, meters)
    }
    else => {
      kinds = `"team" with one of "only_in", "never_in" and "alone": true, `
        + `or "between" with one of "max_meters" and "min_meters"`
      fail InvalidOffice { message: "{label} has to be {kinds}" }
    }
  }
}

// No walk is longer than all the walkways together, so if these totals fit, every score does.
fn OfficeFile.check_totals(self) {
  people = Size.of(@teams.sum(team => i128(team.people)))
  meters = Size.of(@walkways.sum(walkway => i128(walkway.meters)))
  trips = Size.of(@contacts.sum(contact => i128(contact.trips)))
  fits = people is not none
    and meters is some(longest)
    and trips is some(count)
    and Size.of(i128(longest) * i128(count)) is not none
  if not fits {
    fail InvalidOffice { message: "the people, meters or trips are too many to add up" }
  }
}

pub fn parse(source: [u8]) -> Office {
  file = json.decode_strict<OfficeFile>(source) catch e { fail InvalidOffice { message: "{e}" } }
  file.check_totals()
  zone_names = Names("zone", file.zones.map(zone => zone.name))
  team_names = Names("team", file.teams.map(team => team.name))

  var teams = List<Team>()
  for team in file.teams {
    today = zone_names.find(team.zone, "the team \"{team.name}\"")
    teams.push(Team { name: team.name, people: team.people, noise: team.noise, today })
  }

  var walkways = List<Walkway>()
  for walkway in file.walkways {
    (first, second) = zone_names.find_pair(walkway.between, "a walkway")
    walkways.push(Walkway { first, second, meters: walkway.meters })
  }

  var borders = PairTable(file.zones.size)
  for zone in 0..file.zones.size { borders.set(zone, zone, 1) }
  for border in file.borders {
    (first, second) = zone_names.find_pair(border, "a border")
    borders.set(first, second, 1)
  }

  var trips = PairTable(teams.size)
  for contact in file.contacts {
    (first, second) = team_names.find_pair(contact.between, "a contact")
    trips.set(first, second, trips.at(first, second) + contact.trips)
  }

  var needs = List<Need>()
  for number, need in file.needs {
    needs.push(need.numbered("needs[{number}]", team_names, zone_names))
  }

  Office { zones: file.zones, teams, walkways, borders, trips, needs }
}
