// Keeps the needs' shortfall (see score.stet) up to date as teams move. Each figure here is a sum
// over the needs, so a move takes out the needs that name the mover, and adds them back as they are
// afterward.
import ./office { Need, zone_of }
import ./score { Floor, company, count_shortfall, shortfall, swapped, walk_shortfall }

pub type RunningNeeds {
  pub readonly total: Int,
  // shares[team][zone] is what the team would add to the total in that zone, if no other moved.
  shares: List<List<Int>>,
  // corrections[a][b] is what a swap of two teams adds, beyond their two moves priced separately.
  corrections: List<List<Int>>,
}

spec fn share(floor: Floor, layout: [Size], need: Need, team: Int, zone: Size) -> Int {
  match need {
    :only_in(named, zones) => if team == named and not zones.has(zone) { 1 } else { 0 }
    :never_in(named, zones) => if team == named and zones.has(zone) { 1 } else { 0 }
    :alone(named) if team == named => company(layout, named, zone, layout.size)
    :alone(named) => if zone == zone_of(layout, named) { 1 } else { 0 }
    :at_most(first, second, _) | :at_least(first, second, _) => {
      if team != first and team != second { return 0 }
      other = if team == first { second } else { first }
      walk_shortfall(need, floor.distances.cell(zone, zone_of(layout, other)))
    }
  }
}

// Each of a swap's moves is priced as if the two teams ended up together, which they don't.
spec fn correction(floor: Floor, layout: [Size], need: Need, a: Int, b: Int) -> Int {
  match need {
    :only_in(_, _) | :never_in(_, _) => 0
    :alone(named) => if a != b and (a == named or b == named) { -2 } else { 0 }
    :at_most(first, second, _) | :at_least(first, second, _) => {
      if not ((a == first and b == second) or (a == second and b == first)) { return 0 }
      (here, there) = (zone_of(layout, first), zone_of(layout, second))
      2 * shortfall(floor, layout, need)
        - walk_shortfall(need, floor.distances.cell(here, here))
        - walk_shortfall(need, floor.distances.cell(there, there))
    }
  }
}

pub spec fn RunningNeeds.is_current(self, floor: Floor, layout: [Size]) -> Bool {
  needs = floor.office.needs
  @total == score.unmet(floor, layout, needs.size)
    and (every team, row in @shares {
      every zone in 0..row.size {
        row[zone] == needs.sum(need => share(floor, layout, need, team, zone))
      }
    })
    and every a, row in @corrections {
      every b in 0..row.size {
        row[b] == needs.sum(need => correction(floor, layout, need, a, b))
      }
    }
}

// Starts with no need counted.
pub fn RunningNeeds.empty(floor: Floor) -> RunningNeeds {
  // An office without needs gets no tables, which spares the search's innermost loop the lookups.
  teams = if floor.office.needs.is_empty() { 0 } else { floor.office.teams.size }
  RunningNeeds {
    total: 0,
    shares: List.filled(teams, List.filled(floor.office.zones.size, 0)),
    corrections: List.filled(teams, List.filled(teams, 0)),
  }
}

pub fn RunningNeeds.new(floor: Floor, layout: [Size]) -> RunningNeeds {
  claim result.is_current(floor, layout)

  var running = RunningNeeds.empty(floor)
  for need in floor.office.needs { running.add(floor, layout, need, 1) }
  running
}

// Counts a need `times` more times, which may be negative.
pub fn RunningNeeds.add(edit self, floor: Floor, layout: [Size], need: Need, times: Int) {
  short = count_shortfall(floor, layout, need)
  @total += times * short
  match need {
    :only_in(team, zones) => for zone, edit cell in @shares[team] {
      if not zones.has(zone) { cell += times }
    }
    :never_in(team, zones) => for zone, edit cell in @shares[team] {
      if zones.has(zone) { cell += times }
    }
    :alone(team) => for other, zone in layout {
      if other == team { continue }
      @shares[team][zone] += times
      @shares[other][layout[team]] += times
      @corrections[team][other] -= 2 * times
      @corrections[other][team] -= 2 * times
    }
    :at_most(first, second, _) | :at_least(first, second, _) => {
      (here, there) = (layout[first], layout[second])
      for zone, edit cell in @shares[first] {
        if floor.is_wrong_walk(need, zone, there) { cell += times }
      }

      for zone, edit cell in @shares[second] {
        if floor.is_wrong_walk(need, zone, here) { cell += times }
      }

      together =
        Int(floor.is_wrong_walk(need, here, here)) + Int(floor.is_wrong_walk(need, there, there))
      @corrections[first][second] += times * (2 * short - together)
      @corrections[second][first] += times * (2 * short - together)
    }
  }
}

pub fn RunningNeeds.after_move(self, layout: [Size], team: Size, to: Size) -> Int {
  if @shares.is_empty() { return @total }
  @total + @shares[team][to] - @shares[team][layout[team]]
}

pub fn RunningNeeds.after_swap(self, layout: [Size], a: Size, b: Size) -> Int {
  if @shares.is_empty() { return @total }
  @after_move(layout, a, layout[b])
    + @after_move(layout, b, layout[a])
    - @total
    + @corrections[a][b]
}

fn names(need: Need, mover: Size) -> Bool {
  match need {
    :only_in(team, _) | :never_in(team, _) | :alone(team) => mover == team
    :at_most(first, second, _) | :at_least(first, second, _) => mover == first or mover == second
  }
}

// Brings one need up to date, where `after` differs from `layout` only in the mover's zone.
fn RunningNeeds.follow(
  edit self,
  floor: Floor,
  layout: [Size],
  after: [Size],
  need: Need,
  mover: Size,
) {
  if names(need, mover) {
    @add(floor, layout, need, -1)
    @add(floor, after, need, 1)
  } else if need is :alone(team) {
    (left, to) = (layout[mover], after[mover])
    @total += Int(to == layout[team]) - Int(left == layout[team])
    @shares[team][left] -= 1
    @shares[team][to] += 1
  }
}

// `layout` is the one from before the move.
pub fn RunningNeeds.record_move(edit self, floor: Floor, layout: [Size], mover: Size, to: Size) {
  require mover < layout.size
  proved require @is_current(floor, layout)
  claim @is_current(floor, layout.with_item_at(mover, to))

  var after = copy layout
  after[mover] = to
  for need in floor.office.needs { @follow(floor, layout, after, need, mover) }
}
