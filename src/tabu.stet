// Tabu search. Each step makes the best move or swap there is (tabu/choice.stet), even if it makes
// things worse, and then briefly forbids a team to go back to the zone that it left. Now and then
// a step also gathers tied teams, shakes the layout, or goes back to the best one so far. Each of
// those has a part in tabu/.
//
// On a full floor there's often no way from one good layout to another that keeps the rules at
// every step. So the search may break them, at a price (prices.stet), but remembers only layouts
// that keep them.
part tabu/choice, tabu/gather, tabu/go_back, tabu/promises, tabu/shake, proofs/tabu

import random
import ./office { Office }
import ./plan { is_allowed }
import ./prices { Prices }
import ./score as scoring { Floor, Score, moved, swapped, walking }
import ./tally { Tally }

data Record { layout: List<Size>, score: Score, step: Int }

type Search {
  tally: Tally,
  max_moved: Size,
  rng: random.Rng,
  prices: Prices,
  steps_taken: Int = 0,
  steps_astray: Int = 0,        // since the layout last kept the rules
  tabu_until: List<List<Int>>,  // by team and zone, the step at which the team may go back there
  ties: List<Tie>,
  next_gathering: Int = 0,   // the step at which some tied teams next try moving together
  last_hard_shake: Int = 0,  // the step at which the search was last shaken hard
  best: Record? = none,
}
  claim if @best is some(record) {
    @tally.floor.office.seats_every_team(record.layout)
      and @tally.floor.is_score_of(record.layout, record.score)
      and is_allowed(@tally.floor, record.layout, @max_moved)
  }
  claim every method { @follows(old self) }

fn Search.new(floor: Floor, max_moved: Size, seed: u64) -> Search {
  claim identical(result.tally.floor, floor) and result.max_moved == max_moved
  claim result.tally.layout == floor.office.today() and result.has_matched(result.tally.layout)

  office = floor.office
  tally = Tally(floor)
  var search = Search {
    prices: Prices(tally),
    tally,
    max_moved,
    rng: random.new(seed),
    tabu_until: List.filled(office.teams.size, List.filled(office.zones.size, 0)),
    ties: ties_of(office),
  }

  search.remember()
  search
}

fn is_better(score: Score, rival: Score) -> Bool {
  (score.walking, score.moved) < (rival.walking, rival.moved)
}

// Says whether a score keeps the rules and beats the best so far.
fn Search.is_record(self, score: Score) -> Bool {
  if not score.keeps_rules(@max_moved) { return false }
  best = @best else return true
  is_better(score, best.score)
}

fn Search.remember(edit self) {
  claim @tally.layout == old @tally.layout and @has_matched(@tally.layout)

  score = @tally.score()
  proof plan.score_tells_what_is_allowed(@tally.floor, @tally.layout, score, @max_moved)
  if @is_record(score) {
    @best = Record { layout: @tally.layout, score, step: @steps_taken }
  }
}

fn Search.is_tabu(self, team: Size, zone: Size) -> Bool { @steps_taken < @tabu_until[team][zone] }

fn Search.move(edit self, team: Size, to: Size) {
  claim @tally.layout == (old @tally.layout).with_item_at(team, to)

  // A tabu that always lasted the same time would let the search fall into a cycle.
  duration = @rng.between(3, 10 + @tally.layout.size / 4)
  @tabu_until[team][@tally.layout[team]] = @steps_taken + 1 + duration
  @tally.move(team, to)
}

fn Search.step(edit self, may_shake: Bool = true) {
  proved require @has_matched(@tally.layout), @has_matched(@tally.floor.office.today())
  claim @has_matched(@tally.layout) and @has_matched_around(old @tally.layout)

  match @choose()?.change {
    some(:move(team, to)) => @move(team, to)
    some(:swap(a, b)) => {
      (here, there) = (@tally.layout[a], @tally.layout[b])
      @move(a, there)
      @move(b, here)
    }
    none => {}
  }

  @remember()

  // The rest of the step can't make the best layout worse, so the claim is settled here.
  prove @has_matched_around(old @tally.layout)
  if @is_gathering_due() { @gather() }
  @prices.adjust(@tally, @max_moved, edit @rng)
  @steps_taken += 1
  @steps_astray = if @tally.score().keeps_rules(@max_moved) { 0 } else { @steps_astray + 1 }
  if may_shake {
    match @due_shake() {
      some(:gentle) => @shake_gently()
      some(:hard) => @shake_hard()
      none => {}
    }
  }

  if @steps_astray == @patience() { @go_back() }
}

pub data Found {
  layout: List<Size>,
  starts: ProofOnly<List<List<Size>>>,  // the layout that each step started from
}

// Returns the best layout it found that keeps the rules. If it found none, it returns the one that
// it ended with, which shows the designer what's in the way.
pub fn search(floor: Floor, max_moved: Size, steps: Size, seed: u64) -> Found {
  claim floor.office.seats_every_team(result.layout)
  claim is_as_good(floor, max_moved, result.layout, floor.office.today())
  claim result.starts.size == steps and Search.step.calls.size == steps
  claim if steps > 0 { result.starts[0] == floor.office.today() }

  // No allowed layout that a step could have gone to is better, even if going there was tabu.
  claim every start in result.starts { is_best_around(floor, max_moved, result.layout, start) }

  var state = Search(floor, max_moved, seed)
  var starts: ProofOnly<List<List<Size>>> = proof_only([])
  for taken in 0..steps {
    invariant identical(state.tally.floor, floor) and state.max_moved == max_moved
    invariant starts.size == taken and Search.step.calls.size == taken
    invariant (if taken == 0 { state.tally.layout } else { starts[0] }) == floor.office.today()
    invariant state.has_matched(floor.office.today()) and state.has_matched(state.tally.layout)
    invariant every start in starts { state.has_matched_around(start) }

    starts = proof_only(starts + [state.tally.layout])

    // The last layout may be shown, so it has to have had time to recover from a shake.
    state.step(may_shake: steps - taken > steps_between_shakes)
  }

  Found { layout: state.best?.layout else state.tally.layout, starts }
}
