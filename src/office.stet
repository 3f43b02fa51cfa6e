// What the designer knows about the office. Zones and teams are numbered by their positions here,
// and a *layout* is a list that holds each team's zone.
import json { Json }
import ./pair_table { PairTable }

pub type Noise = quiet | normal | loud
pub Noise is Json

pub data Zone is Json { name: Text, desks: Size }
pub data Team { name: Text, people: Size, noise: Noise, today: Size }
pub data Walkway { first: Size, second: Size, meters: Size }

pub data Office {
  zones: List<Zone>,
  teams: List<Team>,
  walkways: List<Walkway>,
  borders: PairTable,  // 1 for two zones that noise carries between, and for a zone and itself
  trips: PairTable,    // how many times a week someone walks from one team to the other
}

pub fn Office.today(self) -> List<Size> { @teams.map(team => team.today) }
