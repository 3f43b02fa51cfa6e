part of running_total

// A move changes just one term of another team's share.
proof fn share_after_move(
  weights: PairTable,
  costs: PairTable,
  layout: [Size],
  mover: Size,
  to: Size,
  team: Int,
  zone: Int,
  count: Int,
) {
  require mover < layout.size, 0 <= count <= layout.size
  claim share(weights, costs, layout.with_item_at(mover, to), team, zone, count)
    == share(weights, costs, layout, team, zone, count)
      + if mover < count and mover != team {
        weights.cell(team, mover) * (costs.cell(zone, to) - costs.cell(zone, layout[mover]))
      } else {
        0
      }

  if count > 0 {
    share_after_move(weights, costs, layout, mover, to, team, zone, count - 1)
  }
}

// A move changes the total by as much as it changes the mover's own share.
pub proof fn total_after_move(
  weights: PairTable,
  costs: PairTable,
  layout: [Size],
  mover: Size,
  to: Size,
  count: Int,
) {
  require mover < layout.size, 0 <= count <= layout.size
  claim pair_total(weights, costs, layout.with_item_at(mover, to), count)
    == pair_total(weights, costs, layout, count)
      + if mover < count {
        share(weights, costs, layout, mover, to, count)
          - share(weights, costs, layout, mover, layout[mover], count)
      } else {
        0
      }

  if count > 0 {
    last = count - 1
    total_after_move(weights, costs, layout, mover, to, last)
    share_after_move(
      weights,
      costs,
      layout,
      mover,
      to,
      last,
      layout.with_item_at(mover, to)[last],
      last,
    )

    // This is why both tables have to be symmetric.
    prove weights.cell(last, mover) == weights.cell(mover, last)
      and costs.cell(layout[last], to) == costs.cell(to, layout[last])
      and costs.cell(layout[last], layout[mover]) == costs.cell(layout[mover], layout[last])
  }
}

// A swap is two moves, and the first changes the second mover's shares by the pair's own term.
proof fn total_after_swap(weights: PairTable, costs: PairTable, layout: [Size], a: Size, b: Size) {
  require a < layout.size, b < layout.size

  spec count = layout.size
  spec here = layout[a]
  spec there = layout[b]
  claim pair_total(weights, costs, swapped(layout, a, b), count)
    == pair_total(weights, costs, layout, count)
      + share(weights, costs, layout, a, there, count)
      - share(weights, costs, layout, a, here, count)
      + share(weights, costs, layout, b, here, count)
      - share(weights, costs, layout, b, there, count)
      + weights.cell(a, b) * (
        2 * costs.cell(here, there) - costs.cell(here, here) - costs.cell(there, there)
      )

  total_after_move(weights, costs, layout, a, there, count)
  total_after_move(weights, costs, layout.with_item_at(a, there), b, here, count)
  share_after_move(weights, costs, layout, a, there, b, here, count)
  share_after_move(weights, costs, layout, a, there, b, there, count)
}
