// What the designer knows about the office. Zones and teams are numbered by their positions here,
// and a *layout* is a list that holds each team's zone.
import json { Json }
import ./pair_table { PairTable }

pub type Noise = quiet | normal | loud
pub Noise is Json

pub data Zone is Json { name: Text, desks: Size }
pub data Team { name: Text, people: Size, noise: Noise, today: Size }
pub data Walkway { first: Size, second: Size, meters: Size }

// Where the designer says that teams have to sit. Teams and zones are in the designer's order.
pub type Need =
  | only_in(team: Size, zones: Set<Size>)
  | never_in(team: Size, zones: Set<Size>)
  | alone(team: Size)
  | at_most(first: Size, second: Size, meters: Int)
  | at_least(first: Size, second: Size, meters: Int)

// Says whether it's about one of the first `count` teams, or two different ones.
pub fn Need.is_among(self, count: Size) -> Bool {
  match self {
    :only_in(team, _) | :never_in(team, _) | :alone(team) => team < count
    :at_most(first, second, _) | :at_least(first, second, _) =>
      first != second and max(first, second) < count
  }
}

pub data Office {
  zones: List<Zone>,
  teams: List<Team>,
  walkways: List<Walkway>,
  borders: PairTable,  // 1 for two zones that noise carries between, and for a zone and itself
  trips: PairTable,    // how many times a week someone walks from one team to the other
  needs: List<Need> = [],
}
  where (every team in teams { team.today < zones.size })
    and (every way in walkways { max(way.first, way.second) < zones.size })
    and borders.rows.size == zones.size
    and (every zone in 0..zones.size { borders.rows[zone][zone] != 0 })
    and (every need in needs { need.is_among(teams.size) })

pub fn Office.today(self) -> List<Size> { @teams.map(team => team.today) }

// Says whether a layout puts each team in a zone that exists.
pub fn Office.seats_every_team(self, layout: [Size]) -> Bool {
  layout.size == @teams.size and layout.all(zone => zone < @zones.size)
}

// A team's zone. Unlike an index it has a value for every number, as a claim needs.
pub spec fn zone_of(layout: [Size], team: Int) -> Size {
  if 0 <= team < layout.size { layout[team] } else { 0 }
}

// The people that the first `count` teams have in a zone.
pub spec fn Office.seated(self, layout: [Size], zone: Int, count: Int) -> Int {
  if count <= 0 or count > @teams.size or count > layout.size { return 0 }
  last = count - 1
  @seated(layout, zone, last) + if layout[last] == zone { @teams[last].people } else { 0 }
}

pub fn Office.people_in(self, layout: [Size], zone: Size) -> Int {
  claim result == @seated(layout, zone, @teams.size)

  var people = 0
  for number, team in @teams {
    if layout[number] == zone { people += team.people }
  }

  people
}
