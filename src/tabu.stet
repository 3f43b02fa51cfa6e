// Tabu search. Each step makes the best move or swap there is, even if it makes things worse, and
// then briefly forbids a team to go back to the zone that it left.
//
// On a full floor there's often no way from one good layout to another that keeps the rules at
// every step. So the search may break them, at a price, but remembers only layouts that keep them.
import random
import ./score as scoring { Floor, Score }
import ./tally { Tally }

// By then a broken rule's price has long outweighed any walking, so waiting more seldom helps.
const max_steps_astray = 200

// What breaking each rule costs, in meters a week for each clash or person.
data Prices { clash: F64, deskless: F64, over_limit: F64 }

// A price rises while its rule is broken and falls while it's kept, which holds the search near the
// edge of what's allowed. The bounds only keep it from reaching zero or infinity.
fn adjusted(price: F64, is_broken: Bool, edit rng: random.Rng) -> F64 {
  factor = 1.0 + 0.3 * rng.float()
  (if is_broken { price * factor } else { price / factor }).clamp(0.1, 1e18)
}

fn Prices.adjust(edit self, score: Score, max_moved: Size, edit rng: random.Rng) {
  @clash = adjusted(@clash, score.clashes > 0, edit rng)
  @deskless = adjusted(@deskless, score.deskless > 0, edit rng)
  @over_limit = adjusted(@over_limit, score.moved > max_moved, edit rng)
}

fn Prices.cost(self, score: Score, max_moved: Size) -> F64 {
  F64(score.walking)
    + @clash * F64(score.clashes)
    + @deskless * F64(score.deskless)
    + @over_limit * F64(max(score.moved - max_moved, 0))
}

type Change = move(team: Size, to: Size) | swap(a: Size, b: Size)
data Choice { change: Change, score: Score, is_record: Bool, cost: F64 }
data Record { layout: List<Size>, score: Score }

type Search {
  tally: Tally,
  max_moved: Size,
  rng: random.Rng,
  prices: Prices,
  steps_taken: Int = 0,
  steps_astray: Int = 0,        // since the layout last kept the rules
  tabu_until: List<List<Int>>,  // by team and zone, the step at which the team may go back there
  best: Record? = none,
}

fn Search.new(floor: Floor, max_moved: Size, seed: u64) -> Search {
  office = floor.office
  tally = Tally(floor)
  price = 1.0 + F64(tally.score().walking) / F64(1 + office.teams.sum(team => team.people))
  var search = Search {
    tally,
    max_moved,
    rng: random.new(seed),
    prices: Prices { clash: price, deskless: price, over_limit: price },
    tabu_until: List.filled(office.teams.size, List.filled(office.zones.size, 0)),
  }

  search.remember()
  search
}

fn is_better(score: Score, rival: Score) -> Bool {
  (score.walking, score.moved) < (rival.walking, rival.moved)
}

// Says whether a score keeps the rules and beats the best so far.
fn Search.is_record(self, score: Score) -> Bool {
  if not score.keeps_rules(@max_moved) { return false }
  best = @best else return true
  is_better(score, best.score)
}

fn Search.remember(edit self) {
  score = @tally.score()
  if @is_record(score) { @best = Record { layout: @tally.layout, score } }
}

fn Search.is_tabu(self, team: Size, zone: Size) -> Bool { @steps_taken < @tabu_until[team][zone] }

// A change that sets a record comes before all others, even if it's tabu. Records are ranked by
// their scores, since a cost is rounded, and leaves out the people moved within the limit.
fn Search.consider(self, edit chosen: Choice?, change: Change, score: Score, is_tabu: Bool) {
  is_record = @is_record(score)
  if is_tabu and not is_record { return }

  cost = @prices.cost(score, @max_moved)
  if chosen is some(rival) {
    wins = if rival.is_record {
      is_record and is_better(score, rival.score)
    } else {
      is_record or cost < rival.cost
    }

    if not wins { return }
  }

  chosen = Choice { change, score, is_record, cost }
}

// Returns none if every change is tabu.
fn Search.choose(self) -> Change? {
  var chosen: Choice? = none
  for a, here in @tally.layout {
    for there in 0..@tally.floor.office.zones.size {
      if there == here { continue }
      @consider(edit chosen, :move(a, there), @tally.score_after_move(a, there), @is_tabu(a, there))
    }

    for b, there in @tally.layout[..a] {
      if there == here { continue }
      is_tabu = @is_tabu(a, there) or @is_tabu(b, here)
      @consider(edit chosen, :swap(a, b), @tally.score_after_swap(a, b), is_tabu)
    }
  }

  chosen?.change
}

fn Search.move(edit self, team: Size, to: Size) {
  // A tabu that always lasted the same time would let the search fall into a cycle.
  duration = @rng.between(3, 10 + @tally.layout.size / 4)
  @tabu_until[team][@tally.layout[team]] = @steps_taken + 1 + duration
  @tally.move(team, to)
}

// Where no desk is spare, a search that has strayed far may never keep the rules again by itself.
fn Search.return_to_best(edit self) {
  @steps_astray = 0
  layout = @best?.layout else return
  for team, zone in layout { @tally.move(team, zone) }
}

fn Search.step(edit self) {
  match @choose() {
    some(:move(team, to)) => @move(team, to)
    some(:swap(a, b)) => {
      (here, there) = (@tally.layout[a], @tally.layout[b])
      @move(a, there)
      @move(b, here)
    }
    none => {}
  }

  @remember()
  @prices.adjust(@tally.score(), @max_moved, edit @rng)
  @steps_taken += 1
  @steps_astray = if @tally.score().keeps_rules(@max_moved) { 0 } else { @steps_astray + 1 }
  if @steps_astray == max_steps_astray { @return_to_best() }
}

// Returns the best layout it found that keeps the rules. If it found none, it returns the one that
// it ended with, which shows the designer what's in the way.
pub fn search(floor: Floor, max_moved: Size, steps: Size, seed: u64) -> List<Size> {
  var state = Search(floor, max_moved, seed)
  for _ in 0..steps { state.step() }
  state.best?.layout else state.tally.layout
}
