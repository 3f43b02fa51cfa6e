// A layout that's being searched, with a score that's updated at each move and never counted again.
part proofs/tally

import ./office { Office }
import ./running_needs { RunningNeeds }
import ./running_total { RunningTotal }
import ./score { Floor, Score, swapped }

pub type Tally {
  pub readonly floor: read Floor,
  pub readonly layout: List<Size>,
  walking: RunningTotal,
  clashes: RunningTotal,
  needs: RunningNeeds,
  seated: List<Int>,  // the people in each zone
  deskless: Int,
  moved: Int,
}
  claim @floor.office.seats_every_team(@layout)
  claim @walking.is_current(@floor.office.trips, @floor.distances, @layout)
  claim @clashes.is_current(@floor.opposed, @floor.office.borders, @layout)
  claim @needs.is_current(@floor, @layout)
  claim every zone, people in @seated {
    people == @floor.office.seated(@layout, zone, @layout.size)
  }
  claim @deskless == score.deskless(@floor.office, @layout, @floor.office.zones.size)
  claim @moved == score.moved(@floor.office, @layout, @layout.size)

// Starts from today's layout.
pub fn Tally.new(floor: Floor) -> Tally {
  claim identical(result.floor, floor) and result.layout == floor.office.today()

  office = floor.office
  layout = office.today()
  Tally {
    floor,
    walking: RunningTotal(office.trips, floor.distances, layout),
    clashes: RunningTotal(floor.opposed, office.borders, layout),
    needs: RunningNeeds(floor, layout),
    seated: List.filled_by(office.zones.size, zone => office.people_in(layout, zone)),
    deskless: score.count_deskless(office, layout),
    moved: score.count_moved(office, layout),
    layout,
  }
}

pub fn Tally.score(self) -> Score {
  // The running score always equals a full recount.
  claim @floor.is_score_of(@layout, result)
  claim if @floor.recount(@layout) returns recounted { result == recounted }

  Score {
    walking: @walking.total,
    clashes: @clashes.total,
    deskless: @deskless,
    unmet: @needs.total,
    moved: @moved,
  }
}

// How many more people lack a desk once a zone gains `gain`, which may be negative.
fn Tally.deskless_change(self, zone: Size, gain: Int) -> Int {
  excess = @seated[zone] - @floor.office.zones[zone].desks
  max(excess + gain, 0) - max(excess, 0)
}

fn Tally.moved_change(self, number: Size, to: Size) -> Int {
  team = @floor.office.teams[number]
  (if to == team.today { 0 } else { team.people })
    - (if @layout[number] == team.today { 0 } else { team.people })
}

// This and the next are the search's innermost loops, where a call costs a few percent.
pub inline fn Tally.score_after_move(self, team: Size, to: Size) -> Score {
  require team < @layout.size, to < @floor.office.zones.size, @layout[team] != to
  claim @floor.is_score_of(@layout.with_item_at(team, to), result)

  spec office = @floor.office
  proof running_total.total_after_move(
    office.trips, @floor.distances, @layout, team, to, @layout.size,
  )
  proof running_total.total_after_move(
    @floor.opposed, office.borders, @layout, team, to, @layout.size,
  )
  proof deskless_after_move(office, @layout, team, to, office.zones.size)
  proof moved_after_move(office, @layout, team, to, @layout.size)

  people = @floor.office.teams[team].people
  Score {
    walking: @walking.total + @walking.change_by_move(@layout, team, to),
    clashes: @clashes.total + @clashes.change_by_move(@layout, team, to),
    deskless: @deskless + @deskless_change(@layout[team], -people) + @deskless_change(to, people),
    unmet: @needs.after_move(@floor, @layout, team, to),
    moved: @moved + @moved_change(team, to),
  }
}

pub inline fn Tally.score_after_swap(self, a: Size, b: Size) -> Score {
  require a < @layout.size, b < @layout.size, @layout[a] != @layout[b]
  claim @floor.is_score_of(swapped(@layout, a, b), result)

  office = @floor.office
  proof counts_after_swap(office, @layout, a, b)
  gain = office.teams[b].people - office.teams[a].people
  Score {
    walking: @walking.total
      + @walking.change_by_swap(office.trips, @floor.distances, @layout, a, b),
    clashes: @clashes.total
      + @clashes.change_by_swap(@floor.opposed, office.borders, @layout, a, b),
    deskless: @deskless + @deskless_change(@layout[a], gain) + @deskless_change(@layout[b], -gain),
    unmet: @needs.after_swap(@floor, @layout, a, b),
    moved: @moved + @moved_change(a, @layout[b]) + @moved_change(b, @layout[a]),
  }
}

pub fn Tally.move(edit self, team: Size, to: Size) {
  require team < @layout.size, to < @floor.office.zones.size
  claim @layout == (old @layout).with_item_at(team, to) and identical(@floor, old @floor)

  left = @layout[team]
  if left == to { return }

  office = @floor.office
  after = @score_after_move(team, to)

  @walking.record_move(office.trips, @floor.distances, @layout, team, to)
  @clashes.record_move(@floor.opposed, office.borders, @layout, team, to)
  @needs.record_move(@floor, @layout, team, to)
  @seated[left] -= office.teams[team].people
  @seated[to] += office.teams[team].people
  @deskless = after.deskless
  @moved = after.moved
  @layout[team] = to
}

pub fn Tally.move_all(edit self, layout: [Size]) {
  require @floor.office.seats_every_team(layout)
  claim @layout == layout and identical(@floor, old @floor)

  for team, zone in layout { @move(team, zone) }
}
