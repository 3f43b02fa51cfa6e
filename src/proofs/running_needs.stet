part of running_needs

// The sum of `burden` over the first `count` needs.
spec fn burden_sum(floor: Floor, layout: [Size], team: Int, zone: Size, count: Int) -> Int {
  if count <= 0 or count > floor.office.needs.size { return 0 }
  burden_sum(floor, layout, team, zone, count - 1)
    + burden(floor, layout, floor.office.needs[count - 1], team, zone)
}

// The same for `correction`.
spec fn correction_sum(floor: Floor, layout: [Size], a: Int, b: Int, count: Int) -> Int {
  if count <= 0 or count > floor.office.needs.size { return 0 }
  correction_sum(floor, layout, a, b, count - 1)
    + correction(floor, layout, floor.office.needs[count - 1], a, b)
}

spec fn is_same_shape(rows: [List<Int>], others: [List<Int>]) -> Bool {
  rows.size == others.size and every at in 0..rows.size { rows[at].size == others[at].size }
}

// A move takes the mover out of one zone's company, and puts it in another's.
proof fn company_after_move(layout: [Size], mover: Size, to: Size, team: Int, count: Int) {
  require mover < layout.size, 0 <= count <= layout.size
  claim every zone: Int {
    company(layout.with_item_at(mover, to), team, zone, count)
      == company(layout, team, zone, count)
        + if mover < count and mover != team {
          Int(zone == to) - Int(zone == layout[mover])
        } else {
          0
        }
  }

  if count > 0 { company_after_move(layout, mover, to, team, count - 1) }
}

// A move changes the total by as much as it changes the mover's own burden.
proof fn unmet_after_move(floor: Floor, layout: [Size], mover: Size, to: Size, count: Int) {
  require mover < layout.size, layout.size == floor.office.teams.size
  require 0 <= count <= floor.office.needs.size
  claim unmet(floor, layout.with_item_at(mover, to), count)
    == unmet(floor, layout, count)
      + burden_sum(floor, layout, mover, to, count)
      - burden_sum(floor, layout, mover, layout[mover], count)

  if count > 0 {
    unmet_after_move(floor, layout, mover, to, count - 1)
    if floor.office.needs[count - 1] is :alone(team) {
      company_after_move(layout, mover, to, team, layout.size)
    }
  }
}

// A swap is two moves, and the first changes the price of the second by the pair's correction.
proof fn second_move_of_swap(floor: Floor, layout: [Size], a: Size, b: Size, count: Int) {
  require a < layout.size, b < layout.size, layout[a] != layout[b]
  require layout.size == floor.office.teams.size, 0 <= count <= floor.office.needs.size

  spec halfway = layout.with_item_at(a, layout[b])
  claim burden_sum(floor, halfway, b, layout[a], count)
      - burden_sum(floor, halfway, b, layout[b], count)
    == burden_sum(floor, layout, b, layout[a], count)
      - burden_sum(floor, layout, b, layout[b], count)
      + correction_sum(floor, layout, a, b, count)

  if count > 0 {
    second_move_of_swap(floor, layout, a, b, count - 1)
    company_after_move(layout, a, layout[b], b, layout.size)
  }
}
