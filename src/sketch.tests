// How tests write an office by hand. A Sketch goes by names, as the designer's file does, and is
// read through that file. Zones and teams are numbered in the order that they're added.
import json { Json }
import ./office { Noise, Office, Zone }
import ./office_file
import ./samples
import ./score { Floor }

data Team is Json { name: Text, people: Size, zone: Text, noise: Noise }
data Walkway is Json { between: (Text, Text), meters: Size }
data Contact is Json { between: (Text, Text), trips: Size }

pub type Sketch {
  zones: List<Zone> = [],
  walkways: List<Walkway> = [],
  borders: List<(Text, Text)> = [],
  teams: List<Team> = [],
  contacts: List<Contact> = [],
  needs: List<Text> = [],
}

// Starts an office from its zones' names and desks.
pub fn zones(listed: [(Str, Size)]) -> Sketch {
  Sketch { zones: listed.map(((name, desks)) => Zone { name, desks }) }
}

// Joins each zone to the next, by walkways of these lengths.
pub fn Sketch.in_a_row(take self, meters: [Size]) -> Sketch {
  for at, length in meters {
    @walkways.push(Walkway { between: (@zones[at].name, @zones[at + 1].name), meters: length })
  }

  self
}

pub fn Sketch.walkway(take self, first: Str, second: Str, meters: Size) -> Sketch {
  @walkways.push(Walkway { between: (first, second), meters })
  self
}

pub fn Sketch.border(take self, first: Str, second: Str) -> Sketch {
  @borders.push((first, second))
  self
}

pub fn Sketch.team(
  take self,
  name: Str,
  people: Size,
  zone: Str,
  noise: Noise = :normal,
) -> Sketch {
  @teams.push(Team { name, people, zone, noise })
  self
}

pub fn Sketch.contact(take self, first: Str, second: Str, trips: Size) -> Sketch {
  @contacts.push(Contact { between: (first, second), trips })
  self
}

// Adds a need, or several with commas between them, as the file has them.
pub fn Sketch.need(take self, entry: Str) -> Sketch {
  @needs.push(entry)
  self
}

// Each of these changes what's already there, and panics if it isn't.

pub fn Sketch.with_desks(take self, zone: Str, desks: Size) -> Sketch {
  edit found = @zones.first_where(listed => listed.name == zone) else panic("no such zone")
  found.desks = desks
  self
}

pub fn Sketch.with_meters(take self, first: Str, second: Str, meters: Size) -> Sketch {
  edit found =
    @walkways.first_where(way => way.between == (first, second)) else panic("no such walkway")
  found.meters = meters
  self
}

pub fn Sketch.with_trips(take self, first: Str, second: Str, trips: Size) -> Sketch {
  edit found = @contacts.first_where(contact => contact.between == (first, second))
    else panic("no such contact")
  found.trips = trips
  self
}

fn Sketch.team_named(self, name: Str) -> edit Team {
  @teams.first_where(team => team.name == name) else panic("no such team")
}

pub fn Sketch.with_people(take self, team: Str, people: Size) -> Sketch {
  @team_named(team).people = people
  self
}

pub fn Sketch.with_team_in(take self, team: Str, zone: Str) -> Sketch {
  @team_named(team).zone = zone
  self
}

pub fn Sketch.with_noise(take self, team: Str, noise: Noise) -> Sketch {
  @team_named(team).noise = noise
  self
}

pub fn Sketch.file(self) -> Text {
  var lists: List<Text> = [
    `"zones": ` + json.encode(@zones),
    `"walkways": ` + json.encode(@walkways),
    `"borders": ` + json.encode(@borders),
    `"teams": ` + json.encode(@teams),
    `"contacts": ` + json.encode(@contacts),
  ]

  if not @needs.is_empty() { lists.push("\"needs\": [{@needs.join(", ")}]") }
  "\{{lists.join(", ")}}"
}

pub fn Sketch.office(self) -> Office { office_file.parse(@file()) }

pub fn Sketch.floor(self) -> Floor { samples.measured(@office()) }
