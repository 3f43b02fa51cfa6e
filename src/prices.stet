// What the tabu search pays for breaking each rule, and so what a layout costs it. A price rises
// while its rule is broken and falls while it's kept, which holds the search near the edge of
// what's allowed.
import random
import ./plan
import ./running_needs { RunningNeeds }
import ./score as scoring { Score }
import ./tally { Tally }

// Each price is in meters a week, for one clash, person or need.
pub type Prices {
  clash: F64,
  deskless: F64,
  over_limit: F64,
  unmet: F64,
  weights: List<Int>,  // how many times each need pays that price
}

// Every price starts near the walking for each person.
pub fn Prices.new(tally: Tally) -> Prices {
  office = tally.floor.office
  price = 1.0 + F64(tally.score().walking) / F64(1 + office.teams.sum(team => team.people))
  Prices {
    clash: price,
    deskless: price,
    over_limit: price,
    unmet: price,
    weights: List.filled(office.needs.size, 1),
  }
}

// A layout costs its walking, and the price of all that it breaks. A score doesn't say which needs
// are unmet, so `weighted_unmet` gives their shortfall, each counted as many times as its weight.
pub fn Prices.cost(self, score: Score, weighted_unmet: Int, max_moved: Size) -> F64 {
  F64(score.walking)
    + @clash * F64(score.clashes)
    + @deskless * F64(score.deskless)
    + @over_limit * F64(max(score.moved - max_moved, 0))
    + @unmet * F64(weighted_unmet)
}

// The needs' weighted shortfall in a layout as it stands.
pub fn Prices.weighted_unmet(self, tally: Tally) -> Int {
  var unmet = 0
  for number, need in tally.floor.office.needs {
    unmet += @weights[number] * scoring.count_shortfall(tally.floor, tally.layout, need)
  }

  unmet
}

// The same for each move and swap from that layout. It takes far longer to work out.
pub fn Prices.weighted_needs(self, tally: Tally) -> RunningNeeds {
  var weighted = RunningNeeds.empty(tally.floor)
  for number, need in tally.floor.office.needs {
    weighted.add(tally.floor, tally.layout, need, @weights[number])
  }

  weighted
}

// The bounds only keep a price from reaching zero or infinity.
fn adjusted(price: F64, is_broken: Bool, edit rng: random.Rng) -> F64 {
  factor = 1.0 + 0.3 * rng.float()
  (if is_broken { price * factor } else { price / factor }).clamp(0.1, 1e18)
}

// A need gains weight while it's unmet, until meeting it is worth breaking several others, which
// are then mended in turn. With one price for all, a team could never leave those it's tied to.
fn Prices.adjust_needs(edit self, tally: Tally, edit rng: random.Rng) {
  is_broken = tally.score().unmet > 0
  @unmet = adjusted(@unmet, is_broken, edit rng)
  for number, edit weight in @weights {
    if not is_broken {
      weight = max(weight - 1, 1)
    } else if not plan.is_met(tally.floor, tally.layout, tally.floor.office.needs[number]) {
      weight += 1
    }
  }
}

// Adjusts the price of each rule that the office has, by whether the layout keeps it.
pub fn Prices.adjust(edit self, tally: Tally, max_moved: Size, edit rng: random.Rng) {
  score = tally.score()
  @clash = adjusted(@clash, score.clashes > 0, edit rng)
  @deskless = adjusted(@deskless, score.deskless > 0, edit rng)
  @over_limit = adjusted(@over_limit, score.moved > max_moved, edit rng)
  if not tally.floor.office.needs.is_empty() { @adjust_needs(tally, edit rng) }
}
