// Decides which layout becomes the seating plan. The searches only propose: each layout is counted
// again from scratch here, and checked against the rules as the designer would word them.
part proofs/plan

import ./office { Need, Office, zone_of }
import ./pair_table { PairTable }
import ./score { Floor, Score, clashes, company, pair_total, share, unmet }

pub spec fn has_desks_for_all(office: Office, layout: [Size]) -> Bool {
  every zone in 0..office.zones.size {
    office.seated(layout, zone, office.teams.size) <= office.zones[zone].desks
  }
}

// A quiet team is disturbed by a loud one in its own zone, or in a zone that borders it.
spec fn is_disturbed(office: Office, layout: [Size], quiet: Size, loud: Size) -> Bool {
  max(quiet, loud) < min(layout.size, office.teams.size)
    and office.teams[quiet].noise == :quiet
    and office.teams[loud].noise == :loud
    and (layout[quiet] == layout[loud] or office.borders.cell(layout[quiet], layout[loud]) != 0)
}

pub spec fn keeps_quiet(office: Office, layout: [Size]) -> Bool {
  layout.size == office.teams.size and every a in 0..layout.size {
    every b in 0..layout.size { not is_disturbed(office, layout, a, b) }
  }
}

pub spec fn meets(floor: Floor, layout: [Size], need: Need) -> Bool {
  match need {
    :only_in(team, zones) => zones.has(zone_of(layout, team))
    :never_in(team, zones) => not zones.has(zone_of(layout, team))
    :alone(team) => every other in 0..layout.size {
      other == team or layout[other] != zone_of(layout, team)
    }
    :at_most(first, second, meters) =>
      floor.distances.cell(zone_of(layout, first), zone_of(layout, second)) <= meters
    :at_least(first, second, meters) =>
      floor.distances.cell(zone_of(layout, first), zone_of(layout, second)) >= meters
  }
}

// Says whether a layout meets the first `count` needs.
pub spec fn meets_needs(floor: Floor, layout: [Size], count: Int) -> Bool {
  every number in 0..min(count, floor.office.needs.size) {
    meets(floor, layout, floor.office.needs[number])
  }
}

pub spec fn is_allowed(floor: Floor, layout: [Size], max_moved: Int) -> Bool {
  office = floor.office
  has_desks_for_all(office, layout)
    and keeps_quiet(office, layout)
    and meets_needs(floor, layout, office.needs.size)
    and score.moved(office, layout, office.teams.size) <= max_moved
}

// The search goes by its score alone, and that passes just the layouts that are allowed.
pub proof fn score_tells_what_is_allowed(
  floor: Floor,
  layout: [Size],
  score: Score,
  max_moved: Size,
) {
  require floor.office.seats_every_team(layout), floor.is_score_of(layout, score)
  claim score.keeps_rules(max_moved) == is_allowed(floor, layout, max_moved)

  nobody_clashes(floor, layout)
  nothing_is_unmet(floor, layout, floor.office.needs.size)
}

pub fn is_met(floor: Floor, layout: [Size], need: Need) -> Bool {
  claim result == meets(floor, layout, need)

  match need {
    :only_in(team, zones) => zones.has(layout[team])
    :never_in(team, zones) => not zones.has(layout[team])
    :alone(team) => not (layout[..team].has(layout[team]) or layout[team + 1..].has(layout[team]))
    :at_most(first, second, meters) => floor.distances.at(layout[first], layout[second]) <= meters
    :at_least(first, second, meters) => floor.distances.at(layout[first], layout[second]) >= meters
  }
}

pub type Breach =
  | overfull(zone: Size)
  | noisy(quiet: Size, loud: Size)
  | unmet(need: Size)
  | moves_too_many

fn first_breach(floor: Floor, layout: [Size], max_moved: Size) -> Breach? {
  require floor.office.seats_every_team(layout)
  claim (result is none) == is_allowed(floor, layout, max_moved)

  // The rule that it names really is broken, and those before it are kept.
  claim if result is some(breach) {
    office = floor.office
    match breach {
      :overfull(zone) => zone < office.zones.size
        and office.seated(layout, zone, layout.size) > office.zones[zone].desks
      :noisy(quiet, loud) =>
        has_desks_for_all(office, layout) and is_disturbed(office, layout, quiet, loud)
      :unmet(number) => has_desks_for_all(office, layout)
        and keeps_quiet(office, layout)
        and meets_needs(floor, layout, number)
        and number < office.needs.size
        and not meets(floor, layout, office.needs[number])
      :moves_too_many => has_desks_for_all(office, layout)
        and keeps_quiet(office, layout)
        and meets_needs(floor, layout, office.needs.size)
    }
  }

  office = floor.office
  for number, zone in office.zones {
    invariant every done in 0..number {
      office.seated(layout, done, office.teams.size) <= office.zones[done].desks
    }

    if office.people_in(layout, number) > zone.desks { return :overfull(number) }
  }

  for a, first in office.teams {
    invariant every done in 0..a {
      every b in 0..layout.size { not is_disturbed(office, layout, done, b) }
    }

    for b, second in office.teams {
      invariant every done in 0..b { not is_disturbed(office, layout, a, done) }

      is_near = layout[a] == layout[b] or office.borders.at(layout[a], layout[b]) != 0
      if first.noise == :quiet and second.noise == :loud and is_near { return :noisy(a, b) }
    }
  }

  for number, need in office.needs {
    if not is_met(floor, layout, need) { return :unmet(number) }
  }

  if score.count_moved(office, layout) > max_moved { :moves_too_many } else { none }
}

pub type Source = today | tabu_search | random_swaps
pub data Candidate { source: Source, layout: List<Size>, score: Score, breach: Breach? }

pub type Comparison {
  pub readonly floor: read Floor,
  pub readonly max_moved: Size,
  pub readonly candidates: List<Candidate>,
}
  claim every candidate in @candidates {
    @floor.office.seats_every_team(candidate.layout)
      and @floor.is_score_of(candidate.layout, candidate.score)
      and (candidate.breach is none) == is_allowed(@floor, candidate.layout, @max_moved)
  }
  // Leaving everyone where they are is always a candidate.
  claim @candidates.size > 0 and @candidates[0].layout == @floor.office.today()
  claim @candidates[0].score.moved == 0

fn judge(floor: Floor, max_moved: Size, source: Source, take layout: List<Size>) -> Candidate {
  breach = first_breach(floor, layout, max_moved)
  Candidate { source, score: floor.recount(layout), layout, breach }
}

pub fn Comparison.new(floor: Floor, max_moved: Size) -> Comparison {
  claim result.max_moved == max_moved and identical(result.floor, floor)
  claim result.candidates is [only] and only.source == :today

  Comparison {
    floor,
    max_moved,
    candidates: [judge(floor, max_moved, :today, floor.office.today())],
  }
}

pub fn Comparison.add(edit self, source: Source, take layout: List<Size>) {
  claim @max_moved == old @max_moved and identical(@floor, old @floor)
  claim @candidates.last() is some(added)
    and @candidates == old @candidates + [added]
    and added.source == source
    and added.layout == old layout

  @candidates.push(judge(@floor, @max_moved, source, layout))
}

pub fn Comparison.today(self) -> read Candidate { @candidates[0] }

// Returns the allowed layout with the least walking. A tie goes to the one that moves fewer people,
// and then to the one listed first.
pub fn Comparison.accepted(self) -> Candidate? {
  claim if result is some(plan) {
    @candidates.has(plan)
      and @floor.office.seats_every_team(plan.layout)
      and @floor.is_score_of(plan.layout, plan.score)
      and is_allowed(@floor, plan.layout, @max_moved)
  }

  // An allowed layout is never passed over for a worse one, or for none.
  claim every other in @candidates {
    if other.breach is none { result is some(plan) and not other.score.beats(plan.score) }
  }

  // Nor is it passed over for a later one that's only as good.
  claim if result is some(plan) {
    any at, listed in @candidates {
      listed == plan and every earlier in @candidates[..at] {
        earlier.breach is not none or plan.score.beats(earlier.score)
      }
    }
  }

  // Nobody moves for nothing.
  claim if result is some(plan) and plan.score.moved > 0 and @today().breach is none {
    plan.score.walking < @today().score.walking
  }

  allowed = @candidates.filter(candidate => candidate.breach is none)
  allowed.min_by(candidate => (candidate.score.walking, candidate.score.moved))
}
