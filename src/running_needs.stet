// Keeps the needs' shortfall (see score.stet) up to date as teams move. Each figure here is a sum
// over the needs, so a move takes out the needs that name the mover, and adds them back as they are
// afterward. An `alone` need is the one kind that also changes when a team that it doesn't name
// moves, since any team may join or leave the one that's to be alone.
part proofs/running_needs

import ./office { Need, zone_of }
import ./score { Floor, company, count_shortfall, shortfall, swapped, unmet, walk_shortfall }

pub type RunningNeeds {
  pub readonly total: Int,
  // burdens[team][zone] is what the team would add to the total in that zone, if no other moved.
  burdens: List<List<Int>>,
  // corrections[a][b] is what a swap of two teams adds, beyond their two moves priced separately.
  corrections: List<List<Int>>,
}

// A team's *burden* in a zone is what it would add to one need's shortfall there.
spec fn burden(floor: Floor, layout: [Size], need: Need, team: Int, zone: Size) -> Int {
  if team >= layout.size { return 0 }
  match need {
    :only_in(named, zones) => if team == named and not zones.has(zone) { 1 } else { 0 }
    :never_in(named, zones) => if team == named and zones.has(zone) { 1 } else { 0 }
    :alone(named) if team == named => company(layout, named, zone, layout.size)
    :alone(named) => if zone == zone_of(layout, named) { 1 } else { 0 }
    :at_most(first, second, _) | :at_least(first, second, _) => {
      if team != first and team != second { return 0 }
      other = if team == first { second } else { first }
      walk_shortfall(need, floor.distances.cell(zone, zone_of(layout, other)))
    }
  }
}

// Each of a swap's moves is priced as if the two teams ended up together, which they don't.
spec fn correction(floor: Floor, layout: [Size], need: Need, a: Int, b: Int) -> Int {
  if max(a, b) >= layout.size { return 0 }
  match need {
    :only_in(_, _) | :never_in(_, _) => 0
    :alone(named) => if a != b and (a == named or b == named) { -2 } else { 0 }
    :at_most(first, second, _) | :at_least(first, second, _) => {
      if not ((a == first and b == second) or (a == second and b == first)) { return 0 }
      (here, there) = (zone_of(layout, first), zone_of(layout, second))
      2 * shortfall(floor, layout, need)
        - walk_shortfall(need, floor.distances.cell(here, here))
        - walk_shortfall(need, floor.distances.cell(there, there))
    }
  }
}

pub spec fn RunningNeeds.is_current(self, floor: Floor, layout: [Size]) -> Bool {
  count = floor.office.needs.size
  layout.size == floor.office.teams.size
    and (count == 0 or @burdens.size == layout.size)
    and @counts(floor, layout, count)
}

// Says whether the figures are those of the first `count` needs.
spec fn RunningNeeds.counts(self, floor: Floor, layout: [Size], count: Int) -> Bool {
  @total == unmet(floor, layout, count)
    and (every team, row in @burdens {
      every zone, cell in row { cell == burden_sum(floor, layout, team, zone, count) }
    })
    and every a, row in @corrections {
      every b, cell in row { cell == correction_sum(floor, layout, a, b, count) }
    }
}

// Starts with no need counted.
pub fn RunningNeeds.empty(floor: Floor) -> RunningNeeds {
  // An office without needs gets no tables, which spares the search's innermost loop the lookups.
  teams = if floor.office.needs.is_empty() { 0 } else { floor.office.teams.size }
  RunningNeeds {
    total: 0,
    burdens: List.filled(teams, List.filled(floor.office.zones.size, 0)),
    corrections: List.filled(teams, List.filled(teams, 0)),
  }
}

pub fn RunningNeeds.new(floor: Floor, layout: [Size]) -> RunningNeeds {
  require layout.size == floor.office.teams.size
  claim result.is_current(floor, layout)

  var running = RunningNeeds.empty(floor)
  for number, need in floor.office.needs {
    invariant running.counts(floor, layout, number)

    running.add(floor, layout, need, 1)
  }

  running
}

fn add_where(edit row: List<Int>, amount: Int, applies: fn(Size) -> Bool) {
  claim row.size == old row.size
  claim every zone, cell in row {
    cell == (old row)[zone] + if applies(zone) { amount } else { 0 }
  }

  for zone in 0..row.size {
    if applies(zone) { row[zone] += amount }
  }
}

// Counts a need `times` more times, which may be negative.
pub fn RunningNeeds.add(edit self, floor: Floor, layout: [Size], need: Need, times: Int) {
  require layout.size == floor.office.teams.size, need.is_among(layout.size)
  claim @total == old @total + times * shortfall(floor, layout, need)
  claim is_same_shape(@burdens, old @burdens) and every team, row in @burdens {
    every zone, cell in row {
      cell == (old @burdens)[team][zone] + times * burden(floor, layout, need, team, zone)
    }
  }

  claim is_same_shape(@corrections, old @corrections) and every a, row in @corrections {
    every b, cell in row {
      cell == (old @corrections)[a][b] + times * correction(floor, layout, need, a, b)
    }
  }

  short = count_shortfall(floor, layout, need)
  @total += times * short
  match need {
    :only_in(team, zones) => add_where(edit @burdens[team], times, zone => not zones.has(zone))
    :never_in(team, zones) => add_where(edit @burdens[team], times, zone => zones.has(zone))
    :alone(team) => for other, zone in layout {
      invariant is_same_shape(@burdens, old @burdens) and every a, row in @burdens {
        every at, cell in row {
          added = if a == team {
            company(layout, team, at, other)
          } else {
            Int(a < other and at == layout[team])
          }

          cell == (old @burdens)[a][at] + times * added
        }
      }

      invariant is_same_shape(@corrections, old @corrections) and every a, row in @corrections {
        every b, cell in row {
          is_done = a != b and ((a == team and b < other) or (b == team and a < other))
          cell == (old @corrections)[a][b] - if is_done { 2 * times } else { 0 }
        }
      }

      if other == team { continue }
      @burdens[team][zone] += times
      @burdens[other][layout[team]] += times
      @corrections[team][other] -= 2 * times
      @corrections[other][team] -= 2 * times
    }
    :at_most(first, second, _) | :at_least(first, second, _) => {
      (here, there) = (layout[first], layout[second])
      add_where(edit @burdens[first], times, zone => floor.is_wrong_walk(need, zone, there))
      add_where(edit @burdens[second], times, zone => floor.is_wrong_walk(need, zone, here))

      together =
        Int(floor.is_wrong_walk(need, here, here)) + Int(floor.is_wrong_walk(need, there, there))
      @corrections[first][second] += times * (2 * short - together)
      @corrections[second][first] += times * (2 * short - together)
    }
  }
}

pub fn RunningNeeds.after_move(self, floor: Floor, layout: [Size], team: Size, to: Size) -> Int {
  require team < layout.size
  claim if @is_current(floor, layout) {
    result == unmet(floor, layout.with_item_at(team, to), floor.office.needs.size)
  } by {
    unmet_after_move(floor, layout, team, to, floor.office.needs.size)
  }

  if @burdens.is_empty() { return @total }
  @total + @burdens[team][to] - @burdens[team][layout[team]]
}

pub fn RunningNeeds.after_swap(self, floor: Floor, layout: [Size], a: Size, b: Size) -> Int {
  require a < layout.size, b < layout.size, layout[a] != layout[b]

  spec count = floor.office.needs.size
  claim if @is_current(floor, layout) { result == unmet(floor, swapped(layout, a, b), count) } by {
    unmet_after_move(floor, layout.with_item_at(a, layout[b]), b, layout[a], count)
    second_move_of_swap(floor, layout, a, b, count)
  }

  if @burdens.is_empty() { return @total }
  @after_move(floor, layout, a, layout[b])
    + @after_move(floor, layout, b, layout[a])
    - @total
    + @corrections[a][b]
}

fn names(need: Need, mover: Size) -> Bool {
  match need {
    :only_in(team, _) | :never_in(team, _) | :alone(team) => mover == team
    :at_most(first, second, _) | :at_least(first, second, _) => mover == first or mover == second
  }
}

// Brings one need up to date, where `after` differs from `layout` only in the mover's zone.
fn RunningNeeds.follow(
  edit self,
  floor: Floor,
  layout: [Size],
  after: [Size],
  need: Need,
  mover: Size,
) {
  require layout.size == floor.office.teams.size, need.is_among(layout.size)
  require mover < layout.size, mover < after.size
  proved require after == layout.with_item_at(mover, after[mover])
  claim @total == old @total + shortfall(floor, after, need) - shortfall(floor, layout, need)
  claim is_same_shape(@burdens, old @burdens) and every team, row in @burdens {
    every zone, cell in row {
      cell
        == (old @burdens)[team][zone]
          + burden(floor, after, need, team, zone)
          - burden(floor, layout, need, team, zone)
    }
  }

  claim is_same_shape(@corrections, old @corrections) and every a, row in @corrections {
    every b, cell in row {
      cell
        == (old @corrections)[a][b]
          + correction(floor, after, need, a, b)
          - correction(floor, layout, need, a, b)
    }
  }

  if names(need, mover) {
    @add(floor, layout, need, -1)
    @add(floor, after, need, 1)
  } else if need is :alone(team) {
    // The named team would have less company in the zone that's left, and more in the new one. Only
    // that and the total change, so there's no call to count the need again over every team.
    (left, to) = (layout[mover], after[mover])
    proof company_after_move(layout, mover, to, team, layout.size)
    @total += Int(to == layout[team]) - Int(left == layout[team])
    @burdens[team][left] -= 1
    @burdens[team][to] += 1
  }
}

// `layout` is the one from before the move.
pub fn RunningNeeds.record_move(edit self, floor: Floor, layout: [Size], mover: Size, to: Size) {
  require mover < layout.size
  proved require @is_current(floor, layout)
  claim @is_current(floor, layout.with_item_at(mover, to))

  var after = copy layout
  after[mover] = to
  spec count = floor.office.needs.size
  for done, need in floor.office.needs {
    // The needs that are done count as they are after the move, and the rest as they were before.
    invariant @burdens.size == old @burdens.size
    invariant @total
      == unmet(floor, after, done) + unmet(floor, layout, count) - unmet(floor, layout, done)
    invariant every team, row in @burdens {
      every zone, cell in row {
        cell
          == burden_sum(floor, after, team, zone, done)
            + burden_sum(floor, layout, team, zone, count)
            - burden_sum(floor, layout, team, zone, done)
      }
    }

    invariant every a, row in @corrections {
      every b, cell in row {
        cell
          == correction_sum(floor, after, a, b, done)
            + correction_sum(floor, layout, a, b, count)
            - correction_sum(floor, layout, a, b, done)
      }
    }

    @follow(floor, layout, after, need, mover)
  }
}
