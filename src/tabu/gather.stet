// A team that leaves those it's tied to often turns back before they follow. So now and then the
// search *gathers* a group of tied teams, and moves them together.
part of tabu

data Tie { first: Size, second: Size }  // two teams that have to sit near each other

fn ties_of(office: Office) -> List<Tie> {
  office.needs.filter_map(need => {
    if need is :at_most(first, second, _) { Tie { first, second } } else { none }
  })
}

fn Search.is_gathering_due(self) -> Bool {
  not @ties.is_empty() and @steps_taken >= @next_gathering
}

// Returns a tie's two teams, and those in their zones that are tied to them, directly or not.
fn Search.group_of(self, tie: Tie) -> Set<Size> {
  var group = Set.of([tie.first, tie.second])
  loop {
    known = group.size
    for Tie { first, second } in @ties {
      if @tally.layout[first] == @tally.layout[second] and (group.has(first) or group.has(second)) {
        group.extend([first, second])
      }
    }

    if group.size == known { return group }
  }
}

fn Search.current_cost(self) -> F64 {
  @prices.cost(@tally.score(), @prices.weighted_unmet(@tally), @max_moved)
}

// Tries one group in each zone, and moves it to the cheapest, if that's cheaper than staying.
fn Search.gather(edit self) {
  claim @has_matched(@tally.layout)

  group = @group_of(@ties[@rng.below(@ties.size)]).keys()
  origins = group.map(team => @tally.layout[team])
  zone_count = @tally.floor.office.zones.size
  var least = @current_cost(), cheapest: Size? = none
  for zone in 0..zone_count {
    for team in group { @tally.move(team, zone) }
    @remember()
    cost = @current_cost()
    if cost < least and not group.any(team => @is_tabu(team, zone)) {
      least = cost
      cheapest = zone
    }
  }

  for at, team in group {
    @tally.move(team, origins[at])
    if cheapest is some(zone) and zone != origins[at] { @move(team, zone) }
  }

  @remember()

  // Making a move is far slower than pricing one, so the more were made, the longer the wait.
  @next_gathering = @steps_taken + 5 + group.size * zone_count / 10
}
