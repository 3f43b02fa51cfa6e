// Chooses the move or swap that a step makes. Nearly all of the search's time goes here.
part of tabu

type Change = move(team: Size, to: Size) | swap(a: Size, b: Size)
data Choice { change: Change, score: Score, is_record: Bool, cost: F64 }

// A change that sets a record comes before all others, even if it's tabu. Records are ranked by
// their scores, since a cost is rounded. It also leaves out the people moved within the limit, so
// they settle a tie, which draws teams with no contacts back to today's zones.
fn Search.consider(
  self,
  edit chosen: Choice?,
  change: Change,
  score: Score,
  cost_of: fn(Change, Score) -> F64,
) {
  proved require @is_scored(change, score), @is_sound(chosen)
  claim @is_sound(chosen) and @will_match(chosen, @after(change))
  claim every layout: List<Size> {
    if @will_match(old chosen, layout) { @will_match(chosen, layout) }
  }

  proof plan.score_tells_what_is_allowed(@tally.floor, @after(change), score, @max_moved)
  is_record = @is_record(score)
  cost = cost_of(change, score)
  if chosen is some(rival) {
    wins = if rival.is_record {
      is_record and is_better(score, rival.score)
    } else {
      is_record or cost < rival.cost or (cost == rival.cost and score.moved < rival.score.moved)
    }

    if not wins { return }
  }

  // This is looked up last, since few changes get so far.
  is_tabu = match change {
    :move(team, to) => @is_tabu(team, to)
    :swap(a, b) => @is_tabu(a, @tally.layout[b]) or @is_tabu(b, @tally.layout[a])
  }

  if is_record or not is_tabu { chosen = Choice { change, score, is_record, cost } }
}

fn Search.choose_by(self, cost_of: fn(Change, Score) -> F64) -> Choice? {
  proved require @has_matched(@tally.layout)
  claim @is_sound(result) and @has_tried_teams(result, @tally.layout.size)

  var chosen: Choice? = none
  for a, here in @tally.layout {
    // No allowed change of an earlier team is better than both the choice and the best so far.
    invariant @is_sound(chosen) and @has_tried_teams(chosen, a)

    for there in 0..@tally.floor.office.zones.size {
      invariant @has_tried_moves(chosen, a, there)

      if there == here { continue }
      @consider(edit chosen, :move(a, there), @tally.score_after_move(a, there), cost_of)
    }

    for b, there in @tally.layout[..a] {
      invariant @is_sound(chosen) and @has_tried_teams(chosen, a)
      invariant @has_tried_moves(chosen, a, @tally.floor.office.zones.size)
      invariant @has_tried_swaps(chosen, a, b)

      if there == here { continue }
      @consider(edit chosen, :swap(a, b), @tally.score_after_swap(a, b), cost_of)
    }
  }

  chosen
}

// Returns none if every change is tabu.
fn Search.choose(self) -> Choice? {
  proved require @has_matched(@tally.layout)
  claim @is_sound(result) and @has_tried_teams(result, @tally.layout.size)

  // An office without needs gets a faster loop, which doesn't price them.
  if @tally.floor.office.needs.is_empty() {
    return @choose_by((_, score) => @prices.cost(score, weighted_unmet: 0, @max_moved))
  }

  weighted = @prices.weighted_needs(@tally)
  @choose_by((change, score) => {
    weighted_unmet = match change {
      :move(team, to) => weighted.after_move(@tally.floor, @tally.layout, team, to)
      :swap(a, b) => weighted.after_swap(@tally.floor, @tally.layout, a, b)
    }

    @prices.cost(score, weighted_unmet, @max_moved)
  })
}
