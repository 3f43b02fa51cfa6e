// Where no desk is spare, a search that has strayed far may never keep the rules by itself. So it
// goes back to its best layout, or to today's if it has none yet.
part of tabu

// By then a broken rule's price has long outweighed any walking, so waiting more seldom helps.
const max_steps_astray = 200

// How many steps in a row may break the rules. Mending today's layout may take a step for each
// team, and as many again to make them fit, so the search waits longer until it has first kept
// them.
fn Search.patience(self) -> Int {
  max_steps_astray + if @best is none { 2 * @tally.layout.size } else { 0 }
}

fn Search.go_back(edit self) {
  proved require @has_matched(@tally.floor.office.today())
  claim @has_matched(@tally.layout)

  @steps_astray = 0
  @tally.move_all(@best?.layout else @tally.floor.office.today())
}
