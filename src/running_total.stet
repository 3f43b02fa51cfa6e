// Keeps a pair total (see score.stet) up to date as teams move.
part proofs/running_total

import ./pair_table { PairTable }
import ./score { pair_total, share, swapped }

pub type RunningTotal {
  pub readonly total: Int,
  // shares[team][zone] is what the team would add to the total in that zone, if no other moved. So
  // a move can be priced without visiting the other teams.
  shares: List<List<Int>>,
}

spec fn is_row_current(
  row: [Int],
  weights: PairTable,
  costs: PairTable,
  layout: [Size],
  team: Int,
) -> Bool {
  every zone in 0..row.size {
    row[zone] == share(weights, costs, layout, team, zone, layout.size)
  }
}

pub spec fn RunningTotal.is_current(
  self,
  weights: PairTable,
  costs: PairTable,
  layout: [Size],
) -> Bool {
  @total == pair_total(weights, costs, layout, layout.size) and every team in 0..@shares.size {
    is_row_current(@shares[team], weights, costs, layout, team)
  }
}

fn count_share(
  weights: PairTable,
  costs: PairTable,
  layout: [Size],
  team: Size,
  zone: Size,
) -> Int {
  claim result == share(weights, costs, layout, team, zone, layout.size)

  var total = 0
  for other in 0..layout.size {
    if other != team {
      total += weights.at(team, other) * costs.at(zone, layout[other])
    }
  }

  total
}

pub fn RunningTotal.new(weights: PairTable, costs: PairTable, layout: [Size]) -> RunningTotal {
  claim result.is_current(weights, costs, layout)

  shares = List.filled_by(layout.size, team => {
    List.filled_by(costs.rows.size, zone => count_share(weights, costs, layout, team, zone))
  })

  RunningTotal { total: score.count_pairs(weights, costs, layout), shares }
}

pub fn RunningTotal.change_by_move(self, layout: [Size], team: Size, to: Size) -> Int {
  @shares[team][to] - @shares[team][layout[team]]
}

pub fn RunningTotal.change_by_swap(
  self,
  weights: PairTable,
  costs: PairTable,
  layout: [Size],
  a: Size,
  b: Size,
) -> Int {
  require a < layout.size, b < layout.size
  proved require @is_current(weights, costs, layout)
  claim @total + result == pair_total(weights, costs, swapped(layout, a, b), layout.size)

  (here, there) = (layout[a], layout[b])
  proof total_after_swap(weights, costs, layout, a, b)

  // Each move is priced as if the two teams ended up together, but they stay just as far apart.
  apart = 2 * costs.at(here, there) - costs.at(here, here) - costs.at(there, there)
  @change_by_move(layout, a, there) + @change_by_move(layout, b, here) + weights.at(a, b) * apart
}

// `layout` is the one from before the move.
pub fn RunningTotal.record_move(
  edit self,
  weights: PairTable,
  costs: PairTable,
  layout: [Size],
  mover: Size,
  to: Size,
) {
  require mover < layout.size
  proved require @is_current(weights, costs, layout)
  claim @is_current(weights, costs, layout.with_item_at(mover, to))

  proof total_after_move(weights, costs, layout, mover, to, layout.size)
  @total += @change_by_move(layout, mover, to)
  for team in 0..@shares.size {
    update_row(edit @shares[team], weights, costs, layout, team, mover, to)
  }
}

fn update_row(
  edit row: List<Int>,
  weights: PairTable,
  costs: PairTable,
  layout: [Size],
  team: Size,
  mover: Size,
  to: Size,
) {
  require mover < layout.size
  proved require is_row_current(row, weights, costs, layout, team)
  claim is_row_current(row, weights, costs, layout.with_item_at(mover, to), team)

  weight = if team == mover { 0 } else { weights.at(team, mover) }
  left = layout[mover]
  prove every zone in 0..row.size {
    share(weights, costs, layout.with_item_at(mover, to), team, zone, layout.size)
      == row[zone] + weight * (costs.cell(zone, to) - costs.cell(zone, left))
  } by {
    share_after_move(weights, costs, layout, mover, to, team, zone, layout.size)
  }

  if weight == 0 { return }
  for zone in 0..row.size {
    row[zone] += weight * (costs.at(zone, to) - costs.at(zone, left))
  }
}
