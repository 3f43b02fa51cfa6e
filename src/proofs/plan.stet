part of plan

spec fn adds_nothing(weights: PairTable, costs: PairTable, layout: [Size], a: Int, b: Int) -> Bool {
  min(a, b) < 0
    or max(a, b) >= layout.size
    or weights.cell(a, b) == 0
    or costs.cell(layout[a], layout[b]) == 0
}

// No term is negative, so a sum is 0 just when all of its terms are.
proof fn share_is_zero(
  weights: PairTable,
  costs: PairTable,
  layout: [Size],
  team: Int,
  count: Int,
) {
  require 0 <= count <= team < layout.size
  claim share(weights, costs, layout, team, layout[team], count) >= 0
  claim (share(weights, costs, layout, team, layout[team], count) == 0)
    == every other in 0..count { adds_nothing(weights, costs, layout, team, other) }

  if count > 0 { share_is_zero(weights, costs, layout, team, count - 1) }
}

proof fn total_is_zero(weights: PairTable, costs: PairTable, layout: [Size], count: Int) {
  require 0 <= count <= layout.size
  claim pair_total(weights, costs, layout, count) >= 0
  claim (pair_total(weights, costs, layout, count) == 0) == every a in 0..count {
    every b in 0..a { adds_nothing(weights, costs, layout, a, b) }
  }

  if count > 0 {
    total_is_zero(weights, costs, layout, count - 1)
    share_is_zero(weights, costs, layout, count - 1, count - 1)
  }
}

proof fn nobody_clashes(floor: Floor, layout: [Size]) {
  require floor.office.seats_every_team(layout)

  spec office = floor.office
  claim (clashes(floor, layout) == 0) == keeps_quiet(office, layout)

  total_is_zero(floor.opposed, office.borders, layout, layout.size)

  // This is why each zone has to border itself, and `opposed` has to mark just the right pairs.
  prove every a in 0..layout.size {
    every b in 0..layout.size {
      adds_nothing(floor.opposed, office.borders, layout, a, b)
        == not (is_disturbed(office, layout, a, b) or is_disturbed(office, layout, b, a))
    }
  }
}

proof fn has_no_company(layout: [Size], team: Int, zone: Int, count: Int) {
  require 0 <= count <= layout.size
  claim company(layout, team, zone, count) >= 0
  claim (company(layout, team, zone, count) == 0)
    == every other in 0..count { other == team or layout[other] != zone }

  if count > 0 { has_no_company(layout, team, zone, count - 1) }
}

proof fn nothing_is_unmet(floor: Floor, layout: [Size], count: Int) {
  require 0 <= count <= floor.office.needs.size
  claim unmet(floor, layout, count) >= 0
  claim (unmet(floor, layout, count) == 0) == meets_needs(floor, layout, count)

  if count > 0 {
    nothing_is_unmet(floor, layout, count - 1)
    if floor.office.needs[count - 1] is :alone(team) {
      // This is the one need whose shortfall is a count, and not just 0 or 1.
      has_no_company(layout, team, zone_of(layout, team), layout.size)
    }
  }
}
