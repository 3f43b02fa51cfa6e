// A team with few contacts always has a cheap move, so such teams could take up every step, while
// those that matter never leave a poor layout. So the search is *shaken*: some teams that share a
// zone are sent to another, whatever that costs, and the next steps make the best of it.
part of tabu

const steps_between_shakes = 10
const steps_held = 5  // how long shaken teams stay where they're sent, so that others can follow

type Strength = gentle | hard
data Shake { group: List<Size>, zone: Size }

// The steps since the latest record, or since the latest hard shake gave the search a new start.
fn Search.steps_without_progress(self) -> Int {
  @steps_taken - max(@best?.step else 0, @last_hard_shake)
}

fn Search.due_shake(self) -> Strength? {
  if @steps_taken % steps_between_shakes != 0 { return none }

  // A shake would only set back a search that's still mending today's layout, or improving.
  teams = @tally.layout.size
  waited = @steps_without_progress()
  if teams == 0 or waited < teams { return none }

  // Once there's a plan, a large office can go far longer between records and still get somewhere.
  is_stuck = @best is none or waited >= teams * teams / 2
  if is_stuck { :hard } else { :gentle }
}

// Draws a team, and any number of the others in its zone.
fn Search.draw_group(edit self) -> List<Size> {
  leader = @rng.below(@tally.layout.size)
  chance_to_join = @rng.float()
  var group = List<Size>()
  for team, zone in @tally.layout {
    if team == leader or (zone == @tally.layout[leader] and @rng.chance(chance_to_join)) {
      group.push(team)
    }
  }

  group
}

// Draws a group, and another zone that has desks. Returns none if there's no such zone.
fn Search.draw_shake(edit self) -> Shake? {
  group = @draw_group()
  var others = List<Size>()
  for number, zone in @tally.floor.office.zones {
    if number != @tally.layout[group[0]] and zone.desks > 0 { others.push(number) }
  }

  Shake { group, zone: try @rng.choice(others) }
}

fn Search.has_room_for(self, shake: Shake) -> Bool {
  office = @tally.floor.office
  arriving = shake.group.sum(team => office.teams[team].people)
  office.people_in(@tally.layout, shake.zone) + arriving <= office.zones[shake.zone].desks
}

fn Search.send_and_hold(edit self, shake: Shake) {
  claim @has_matched(@tally.layout)

  for team in shake.group {
    @tally.move(team, shake.zone)
    for edit until in @tabu_until[team] { until = max(until, @steps_taken + 1 + steps_held) }
  }

  @remember()
}

// An overfull zone takes long to mend on a full floor, so a gentle shake never makes one.
fn Search.shake_gently(edit self) {
  proved require @has_matched(@tally.layout)
  claim @has_matched(@tally.layout)

  if @draw_shake() is some(shake) and @has_room_for(shake) { @send_and_hold(shake) }
}

// A hard shake starts from the best layout, if there is one, and may overfill a zone.
fn Search.shake_hard(edit self) {
  proved require @has_matched(@tally.layout), @has_matched(@tally.floor.office.today())
  claim @has_matched(@tally.layout)

  @last_hard_shake = @steps_taken
  if @best is not none { @go_back() }
  if @draw_shake() is some(shake) { @send_and_hold(shake) }
}
