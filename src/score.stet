// What a layout's score means, and how to count it from scratch.
import ./office { Need, Noise, Office, zone_of }
import ./pair_table { PairTable }
import ./walks

pub data Score {
  walking: Int,   // meters a week
  clashes: Int,   // pairs of a quiet and a loud team that border
  deskless: Int,  // people beyond their zones' desks
  unmet: Int,     // how far the layout falls short of the needs
  moved: Int,     // people who aren't where they sit today
}

pub fn Score.keeps_rules(self, max_moved: Size) -> Bool {
  @clashes == 0 and @deskless == 0 and @unmet == 0 and @moved <= max_moved
}

// Less walking is better, and a tie goes to the layout that moves fewer people.
pub spec fn Score.beats(self, other: Score) -> Bool {
  @walking < other.walking or (@walking == other.walking and @moved < other.moved)
}

// An office, with the tables that its layouts are scored by.
pub type Floor {
  pub readonly office: Office,
  pub readonly distances: PairTable,
  pub readonly opposed: PairTable,  // 1 for a quiet team and a loud one
}
  claim walks.measures(@office, @distances)
  claim @opposed.rows.size == @office.teams.size
  claim every a in 0..@office.teams.size {
    every b in 0..@office.teams.size { @opposed.cell(a, b) == opposition(@office, a, b) }
  }

// Is 1 if one of two teams is quiet and the other is loud, and otherwise 0.
pub spec fn opposition(office: Office, a: Int, b: Int) -> Int {
  if min(a, b) < 0 or max(a, b) >= office.teams.size { return 0 }
  noises = [office.teams[a].noise, office.teams[b].noise]
  if noises.has(:quiet) and noises.has(:loud) { 1 } else { 0 }
}

table are_opposed(first: Noise, second: Noise) -> Bool {
  :quiet | :loud  => true
  :loud  | :quiet => true
  _      | _      => false
}

pub fn Floor.new(take office: Office, take distances: PairTable) -> Floor {
  proved require walks.measures(office, distances)
  claim identical(result.office, old office) and identical(result.distances, old distances)

  count = office.teams.size
  var opposed = PairTable(count)
  for a, first in office.teams {
    for b, second in office.teams {
      invariant opposed.rows.size == count and every x in 0..count {
        every y in 0..count {
          is_done = min(x, y) < a or (min(x, y) == a and max(x, y) < b)
          opposed.cell(x, y) == if is_done { opposition(office, x, y) } else { 0 }
        }
      }

      if are_opposed(first.noise, second.noise) { opposed.set(a, b, 1) }
    }
  }

  Floor { office, distances, opposed }
}

// Walking and clashes are both *pair totals*: each two teams add their weight, times the cost
// between their zones. For walking those are trips and meters, and for clashes they're whether the
// teams are opposed and whether the zones border.
//
// This is what a team in `zone` would add with the others among the first `count` teams.
pub spec fn share(
  weights: PairTable,
  costs: PairTable,
  layout: [Size],
  team: Int,
  zone: Int,
  count: Int,
) -> Int {
  if count <= 0 or count > layout.size { return 0 }
  last = count - 1
  share(weights, costs, layout, team, zone, last)
    + if last == team { 0 } else { weights.cell(team, last) * costs.cell(zone, layout[last]) }
}

// The total over each two of the first `count` teams.
pub spec fn pair_total(weights: PairTable, costs: PairTable, layout: [Size], count: Int) -> Int {
  if count <= 0 or count > layout.size { return 0 }
  last = count - 1
  pair_total(weights, costs, layout, last) + share(weights, costs, layout, last, layout[last], last)
}

// The meters that people walk in a week.
pub spec fn walking(floor: Floor, layout: [Size]) -> Int {
  pair_total(floor.office.trips, floor.distances, layout, layout.size)
}

// The pairs of a quiet and a loud team whose zones border.
pub spec fn clashes(floor: Floor, layout: [Size]) -> Int {
  pair_total(floor.opposed, floor.office.borders, layout, layout.size)
}

// The people without a desk in the first `count` zones.
pub spec fn deskless(office: Office, layout: [Size], count: Int) -> Int {
  if count <= 0 or count > office.zones.size { return 0 }
  last = count - 1
  deskless(office, layout, last)
    + max(office.seated(layout, last, office.teams.size) - office.zones[last].desks, 0)
}

// The people in the first `count` teams who leave today's zone.
pub spec fn moved(office: Office, layout: [Size], count: Int) -> Int {
  if count <= 0 or count > office.teams.size or count > layout.size { return 0 }
  team = office.teams[count - 1]
  moved(office, layout, count - 1) + if layout[count - 1] == team.today { 0 } else { team.people }
}

// How many of the first `count` teams sit in a zone, not counting `team`.
pub spec fn company(layout: [Size], team: Int, zone: Int, count: Int) -> Int {
  if count <= 0 or count > layout.size { return 0 }
  last = count - 1
  company(layout, team, zone, last) + if last != team and layout[last] == zone { 1 } else { 0 }
}

// Is 1 if a walk is too long or too short for a need, and otherwise 0.
pub spec fn walk_shortfall(need: Need, walk: Int) -> Int {
  match need {
    :at_most(_, _, meters) if walk > meters => 1
    :at_least(_, _, meters) if walk < meters => 1
    else => 0
  }
}

// A need that isn't met counts 1. But a team that should be alone counts each team in its zone, so
// that the search sees each one that leaves as progress.
pub spec fn shortfall(floor: Floor, layout: [Size], need: Need) -> Int {
  match need {
    :only_in(team, zones) => if zones.has(zone_of(layout, team)) { 0 } else { 1 }
    :never_in(team, zones) => if zones.has(zone_of(layout, team)) { 1 } else { 0 }
    :alone(team) => company(layout, team, zone_of(layout, team), layout.size)
    :at_most(first, second, _) | :at_least(first, second, _) =>
      walk_shortfall(need, floor.distances.cell(zone_of(layout, first), zone_of(layout, second)))
  }
}

// The shortfall of the first `count` needs.
pub spec fn unmet(floor: Floor, layout: [Size], count: Int) -> Int {
  if count <= 0 or count > floor.office.needs.size { return 0 }
  unmet(floor, layout, count - 1) + shortfall(floor, layout, floor.office.needs[count - 1])
}

// The layout once two teams have traded zones.
pub spec fn swapped(layout: [Size], a: Int, b: Int) -> [Size] {
  if min(a, b) < 0 or max(a, b) >= layout.size { return layout }
  layout.with_item_at(a, layout[b]).with_item_at(b, layout[a])
}

pub spec fn Floor.is_score_of(self, layout: [Size], score: Score) -> Bool {
  score.walking == walking(self, layout)
    and score.clashes == clashes(self, layout)
    and score.deskless == deskless(@office, layout, @office.zones.size)
    and score.unmet == unmet(self, layout, @office.needs.size)
    and score.moved == moved(@office, layout, layout.size)
}

pub fn count_pairs(weights: PairTable, costs: PairTable, layout: [Size]) -> Int {
  claim result == pair_total(weights, costs, layout, layout.size)

  var total = 0
  for a in 0..layout.size {
    for b in 0..a {
      invariant total
        == pair_total(weights, costs, layout, a) + share(weights, costs, layout, a, layout[a], b)

      total += weights.at(a, b) * costs.at(layout[a], layout[b])
    }
  }

  total
}

pub fn count_deskless(office: Office, layout: [Size]) -> Int {
  claim result == deskless(office, layout, office.zones.size)

  var people = 0
  for number, zone in office.zones {
    people += max(office.people_in(layout, number) - zone.desks, 0)
  }

  people
}

pub fn count_moved(office: Office, layout: [Size]) -> Int {
  claim result == moved(office, layout, office.teams.size)

  var people = 0
  for number, team in office.teams {
    if layout[number] != team.today { people += team.people }
  }

  people
}

pub fn Floor.is_wrong_walk(self, need: Need, from: Size, to: Size) -> Bool {
  claim Int(result) == walk_shortfall(need, @distances.cell(from, to))

  match need {
    :at_most(_, _, meters) => @distances.at(from, to) > meters
    :at_least(_, _, meters) => @distances.at(from, to) < meters
    :only_in(_, _) | :never_in(_, _) | :alone(_) => false
  }
}

pub fn count_shortfall(floor: Floor, layout: [Size], need: Need) -> Int {
  claim result == shortfall(floor, layout, need)

  match need {
    :only_in(team, zones) => Int(not zones.has(layout[team]))
    :never_in(team, zones) => Int(zones.has(layout[team]))
    :alone(team) => {
      var others = 0
      for other, zone in layout {
        if other != team and zone == layout[team] { others += 1 }
      }

      others
    }
    :at_most(first, second, _) | :at_least(first, second, _) =>
      Int(floor.is_wrong_walk(need, layout[first], layout[second]))
  }
}

fn count_unmet(floor: Floor, layout: [Size]) -> Int {
  claim result == unmet(floor, layout, floor.office.needs.size)

  var total = 0
  for need in floor.office.needs { total += count_shortfall(floor, layout, need) }
  total
}

pub fn Floor.recount(self, layout: [Size]) -> Score {
  require @office.seats_every_team(layout)
  claim @is_score_of(layout, result)

  Score {
    walking: count_pairs(@office.trips, @distances, layout),
    clashes: count_pairs(@opposed, @office.borders, layout),
    deskless: count_deskless(@office, layout),
    unmet: count_unmet(self, layout),
    moved: count_moved(@office, layout),
  }
}
