import random
import ./samples {
  measured, row_floor, row_office, row_with_noise_clash, row_with_room_by_sales,
  row_with_west_overfull,
}
import ./sketch { Sketch }

// The teams are Sales, Design, Support and Legal, and today's layout is [0, 1, 2, 2].
test "a move that saves no walking is left out, and one that does is kept" {
  floor = row_with_room_by_sales().floor()
  expect trimmed(floor, Limits { max_moved: 6 }, [0, 2, 0, 2]) == [0, 1, 0, 2]
}

test "a move that makes room for a useful one is kept" {
  expect trimmed(row_floor(), Limits { max_moved: 6 }, [0, 2, 1, 2]) == [0, 2, 1, 2]
}

test "two teams that trade full zones for nothing both stay" {
  floor = row_office().with_trips("Sales", "Support", 0).floor()
  expect trimmed(floor, Limits { max_moved: 6 }, [0, 2, 1, 2]) == [0, 1, 2, 2]
}

test "a move that mends a rule is kept, though it adds walking" {
  floor = row_with_west_overfull().floor()
  expect trimmed(floor, Limits { max_moved: 3 }, [0, 1, 2, 2]) == [0, 1, 2, 2]
}

// Support joins Sales, which saves 150 meters, or 50 for each of its people.
test "a move has to save the least for each person, and exactly that is enough" {
  floor = row_with_room_by_sales().floor()
  expect trimmed(floor, Limits { max_moved: 6, min_saving: 50 }, [0, 1, 0, 2]) == [0, 1, 0, 2]
  expect trimmed(floor, Limits { max_moved: 6, min_saving: 51 }, [0, 1, 0, 2]) == [0, 1, 2, 2]
}

// Design makes room for Support. That saves 100 meters, and six people move.
test "two teams that can only stay together are weighed by the people in both" {
  expect trimmed(row_floor(), Limits { max_moved: 6, min_saving: 16 }, [0, 2, 1, 2]) == [0, 2, 1, 2]
  expect trimmed(row_floor(), Limits { max_moved: 6, min_saving: 17 }, [0, 2, 1, 2]) == [0, 1, 2, 2]
}

test "a move that desks, noise or a need calls for is kept, however little it saves" {
  (office, layout) = each(
    (row_with_west_overfull(), [0, 1, 2, 2]),
    (row_with_noise_clash(), [0, 1, 2, 2]),
    // Support has to leave Legal, and there's room for it by Design.
    (row_office().need(`{"team": "Legal", "alone": true}`).with_desks("Middle", 6), [0, 1, 1, 2]),
  )

  // It's kept too in a layout that breaks another rule, which here is the move limit.
  max_moved = each(6, 0)
  floor = office.floor()
  proposed = layout.map(zone => Size(zone))
  expect proposed != floor.office.today()
  expect trimmed(floor, Limits { max_moved, min_saving: 1000 }, proposed) == proposed
}

test "the largest least saving, times a team of many, doesn't overflow" {
  // A billion people sit in the east, and could join Sales.
  floor = row_office()
    .with_people("Support", 1_000_000_000)
    .with_desks("East", 1_000_000_002)
    .with_desks("West", 1_000_000_004)
    .floor()
  expect trimmed(floor, Limits { max_moved: 1 << 56, min_saving: 1 << 56 }, [0, 1, 0, 2])
    == [0, 1, 2, 2]
}

// Three zones in a row, 10 meters apart, with these desks.
fn even_row(west: Size, middle: Size, east: Size) -> Sketch {
  sketch.zones([("West", west), ("Middle", middle), ("East", east)]).in_a_row(meters: [10, 10])
}

// Mail's move saves 100 meters, and Apps' 10. Together they'd fall short too.
test "a move that falls short by itself doesn't take a good one with it" {
  floor = even_row(20, 20, 20)
    .team("Mail", 1, "Middle")
    .team("Apps", 9, "Middle")
    .team("Product", 5, "West")
    .contact("Mail", "Product", trips: 10)
    .contact("Apps", "Product", trips: 1)
    .floor()
  expect trimmed(floor, Limits { max_moved: 10, min_saving: 20 }, [0, 0, 0]) == [0, 1, 0]
}

// Data and Legal trade zones for nothing, and Apps saves 20 meters. If it stayed first, it would
// take the desks that Data needs to go back.
test "a least saving doesn't keep a move that a run without it leaves out" {
  floor = even_row(4, 3, 9)
    .team("Apps", 2, "West")
    .team("Data", 3, "West")
    .team("Legal", 2, "Middle")
    .team("Product", 5, "East")
    .contact("Apps", "Product", trips: 1)
    .floor()
  expect trimmed(floor, Limits { max_moved: 7 }, [2, 1, 0, 2]) == [2, 0, 1, 2]
  expect trimmed(floor, Limits { max_moved: 7, min_saving: 20 }, [2, 1, 0, 2]) == [2, 0, 1, 2]
}

// Legal breaks its need either way. Support's move saves 50 meters a person, and Design's nothing.
test "a layout that stays broken loses its small moves too, but only with a least saving" {
  floor = row_with_room_by_sales().need(`{"team": "Legal", "never_in": ["East"]}`).floor()
  expect trimmed(floor, Limits { max_moved: 6 }, [0, 2, 0, 2]) == [0, 2, 0, 2]
  expect trimmed(floor, Limits { max_moved: 6, min_saving: 50 }, [0, 2, 0, 2]) == [0, 1, 0, 2]
  expect trimmed(floor, Limits { max_moved: 6, min_saving: 51 }, [0, 2, 0, 2]) == [0, 1, 2, 2]
}

// The layouts are drawn at random, so many break a rule, and some are mended by leaving moves out.
test "a least saving only leaves more moves out of the layout that a run without it has" {
  for seed in 0..300 {
    office = samples.random_office(u64(seed), zone_count: 4, team_count: 6)
    floor = measured(samples.with_random_needs(office, u64(seed), count: seed % 2))
    today = office.today()
    var rng = random.new(u64(seed))
    for _ in 0..20 {
      proposed = today.map(zone => if rng.chance(0.5) { zone } else { Size(rng.below(4)) })
      without = trimmed(floor, Limits { max_moved: 36 }, proposed)
      layout = trimmed(floor, Limits { max_moved: 36, min_saving: rng.between(1, 200) }, proposed)
      for team, zone in layout { expect zone == without[team] or zone == today[team] }
      expect floor.recount(layout).keeps_rules(36) or not floor.recount(without).keeps_rules(36)
    }
  }
}

// Three teams fill the zones, and each moves one along, so no one or two of them could stay.
// That saves 60 meters, or 10 for each person.
test "the moves that are left are weighed all together, unless today breaks a rule" {
  full = even_row(2, 2, 2)
    .team("Apps", 2, "West")
    .team("Data", 2, "Middle")
    .team("Product", 2, "East")
    .contact("Apps", "Product", trips: 6)
  floor = full.floor()
  expect trimmed(floor, Limits { max_moved: 6, min_saving: 10 }, [1, 2, 0]) == [1, 2, 0]
  expect trimmed(floor, Limits { max_moved: 6, min_saving: 11 }, [1, 2, 0]) == [0, 1, 2]

  broken = full.need(`{"team": "Apps", "never_in": ["West"]}`).floor()
  expect trimmed(broken, Limits { max_moved: 6, min_saving: 11 }, [1, 2, 0]) == [1, 2, 0]
}

// A slow model, for layouts that keep the rules. Returns the layout without some teams' moves, if
// those may be left out.
fn left_out(floor: Floor, min_saving: Size, layout: [Size], teams: [Size]) -> List<Size>? {
  var staying = copy layout
  for team in teams { staying[team] = floor.office.teams[team].today }
  saving = floor.recount(staying).walking - floor.recount(layout).walking
  enough = max(min_saving * teams.sum(team => floor.office.teams[team].people), 1)
  if saving < enough and floor.recount(staying).keeps_rules(36) { staying } else { none }
}

// The layouts that can be left in the end, in each order that takes pairs only when it has to.
fn endings(floor: Floor, min_saving: Size, proposed: [Size]) -> Set<List<Size>> {
  var seen = Set<List<Size>>(), ended = Set<List<Size>>(), open: List<List<Size>> = [proposed]
  while open.pop() is some(layout) {
    if seen.has(layout) { continue }
    seen.add(layout)

    var movers = List<Size>()
    for number, team in floor.office.teams {
      if layout[number] != team.today { movers.push(number) }
    }

    var next = movers.filter_map(team => left_out(floor, min_saving, layout, [team]))
    if next.is_empty() {
      for at, a in movers {
        next.append(movers[..at].filter_map(b => left_out(floor, min_saving, layout, [a, b])))
      }
    }

    if next.is_empty() {
      ended.add(left_out(floor, min_saving, layout, movers) else layout)
    }

    open.append(next)
  }

  ended
}

// Says whether `other` makes each move that `layout` does.
fn is_within(office: Office, layout: [Size], other: [Size]) -> Bool {
  for number, team in office.teams {
    if layout[number] != team.today and layout[number] != other[number] { return false }
  }

  true
}

test "two moves are only left out together when no move can be left out by itself" {
  for seed in 0..300 {
    var office = samples.random_office(u64(seed), zone_count: 4, team_count: 6)
    for edit zone in office.zones { zone.desks += seed % 8 }
    floor = measured(office)
    today = office.today()
    var rng = random.new(u64(seed))
    for _ in 0..50 {
      proposed = today.map(_ => Size(rng.below(4)))
      if not floor.recount(proposed).keeps_rules(36) { continue }
      without = trimmed(floor, Limits { max_moved: 36 }, proposed)
      expect endings(floor, min_saving: 0, proposed).has(without)

      // The one exception is where that could keep a move that a run without the option leaves out.
      min_saving: Size = rng.between(1, 60)
      allowed = endings(floor, min_saving, proposed)
      expect allowed.has(trimmed(floor, Limits { max_moved: 36, min_saving }, proposed))
        or allowed.any(layout => not is_within(floor.office, layout, without))
    }
  }
}
