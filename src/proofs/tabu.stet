part of tabu

// The best layout so far is as good as this one.
spec fn Search.has_matched(self, layout: [Size]) -> Bool {
  if is_allowed(@tally.floor, layout, @max_moved) {
    @best is some(record) and is_as_good(@tally.floor, @max_moved, record.layout, layout)
  }
}

spec fn Search.has_matched_around(self, start: [Size]) -> Bool {
  @has_matched(start) and every a in 0..start.size {
    (every zone in 0..@tally.floor.office.zones.size { @has_matched(start.with_item_at(a, zone)) })
      and every b in 0..a { @has_matched(swapped(start, a, b)) }
  }
}

// It's the same search as `earlier`, and its best layout is no worse.
spec fn Search.follows(self, earlier: Search) -> Bool {
  identical(@tally.floor, earlier.tally.floor)
    and @max_moved == earlier.max_moved
    and if earlier.best is some(record) { @has_matched(record.layout) }
}

spec fn Search.after(self, change: Change) -> [Size] {
  match change {
    :move(team, to) => if team < @tally.layout.size {
      @tally.layout.with_item_at(team, to)
    } else {
      @tally.layout
    }
    :swap(a, b) => swapped(@tally.layout, a, b)
  }
}

spec fn Search.is_scored(self, change: Change, score: Score) -> Bool {
  @tally.floor.office.seats_every_team(@after(change))
    and @tally.floor.is_score_of(@after(change), score)
}

spec fn Search.is_sound(self, chosen: Choice?) -> Bool {
  if chosen is some(choice) {
    @is_scored(choice.change, choice.score)
      and if choice.is_record { is_allowed(@tally.floor, @after(choice.change), @max_moved) }
  }
}

// Once the chosen change is made, the best layout will be as good as this one.
spec fn Search.will_match(self, chosen: Choice?, layout: [Size]) -> Bool {
  @has_matched(layout)
    or (chosen is some(choice)
      and choice.is_record
      and is_as_good(@tally.floor, @max_moved, @after(choice.change), layout))
}

// That's so for the team's moves to the first `count` zones.
spec fn Search.has_tried_moves(self, chosen: Choice?, team: Size, count: Size) -> Bool {
  every zone in 0..count { @will_match(chosen, @after(:move(team, zone))) }
}

// That's so for its swaps with the first `count` teams.
spec fn Search.has_tried_swaps(self, chosen: Choice?, team: Size, count: Size) -> Bool {
  every other in 0..count { @will_match(chosen, swapped(@tally.layout, team, other)) }
}

spec fn Search.has_tried_teams(self, chosen: Choice?, count: Size) -> Bool {
  every team in 0..count {
    @has_tried_moves(chosen, team, @tally.floor.office.zones.size)
      and @has_tried_swaps(chosen, team, team)
  }
}
