// A move is *needless* if the team could stay in today's zone, with every rule kept and no more
// walking, or less than `min_saving` more for each of its people. Two teams can often only stay
// together, on a full floor or if one follows the other, so pairs count too. If today's layout
// keeps the rules, the moves that are left are then weighed all together.
//
// A layout that breaks a rule is shown too. With a `min_saving`, it loses such moves as well,
// unless it would then be further from keeping the rules.
part needless/promises, proofs/needless

import ./office { Office }
import ./plan { is_allowed }
import ./score as scoring { Floor, Score, clashes, deskless, moved, unmet, walking }
import ./tally { Tally }

// What the designer asks of a plan's moves.
pub data Limits {
  max_moved: Size,
  min_saving: Size = 0,  // meters a week, for each person who moves
}

// A layout that breaks a rule is never accepted, but its figures are shown, and a least saving
// applies to them too. Without one, such a layout only loses moves if it then keeps every rule.
fn Limits.trims_broken_layouts(self) -> Bool { @min_saving > 0 }

// Decides by a layout's scores with some moves, and without them.
fn should_stay(moving: Score, staying: Score, limits: Limits) -> Bool {
  saving = staying.walking - moving.walking
  people = moving.moved - staying.moved
  if saving > 0 and saving >= i128(limits.min_saving) * people { return false }
  if staying.keeps_rules(limits.max_moved) { return true }

  limits.trims_broken_layouts()
    and not moving.keeps_rules(limits.max_moved)
    and staying.deskless <= moving.deskless
    and staying.clashes <= moving.clashes
    and staying.unmet <= moving.unmet
}

// Leaves the first team whose single move is needless in today's zone. Says whether there was one.
fn try_single_staying(edit tally: Tally, limits: Limits) -> Bool {
  claim identical(tally.floor, old tally.floor)
  claim is_trimmed_from(tally.floor, limits, tally.layout, old tally.layout)
  claim if result {
    not has_no_needless_move(tally.floor, limits, old tally.layout)
  }

  claim if not result {
    tally.layout == old tally.layout and has_no_needless_single(tally.floor, limits, tally.layout)
  }

  for team in 0..tally.layout.size {
    today = tally.floor.office.teams[team].today
    if tally.layout[team] == today { continue }
    (moving, staying) = (tally.score(), tally.score_after_move(team, today))
    proof scores_tell_who_could_stay(tally.floor, limits, tally.layout, team, team, moving, staying)
    if should_stay(moving, staying, limits) {
      tally.move(team, today)
      return true
    }
  }

  false
}

// Leaves a team in today's zone if it could stay there with one other team, which then stays too.
// Says whether it did.
fn try_pair_staying(edit tally: Tally, limits: Limits, a: Size) -> Bool {
  require a < tally.layout.size

  // Otherwise a move that falls far short could take any good move with it.
  proved require has_no_needless_single(tally.floor, limits, tally.layout)
  claim identical(tally.floor, old tally.floor)
  claim is_trimmed_from(tally.floor, limits, tally.layout, old tally.layout)
  claim if result {
    not has_no_needless_move(tally.floor, limits, old tally.layout)
  }

  claim if not result {
    tally.layout == old tally.layout and every b in 0..tally.layout.size {
      not could_stay(tally.floor, limits, tally.layout, a, b)
    }
  }

  proposed = tally.layout[a]
  today = tally.floor.office.teams[a].today
  if proposed == today { return false }

  moving = tally.score()
  spec before = tally.layout
  tally.move(a, today)
  for b in 0..tally.layout.size {
    other_today = tally.floor.office.teams[b].today
    if tally.layout[b] == other_today { continue }
    score = tally.score_after_move(b, other_today)
    proof scores_tell_who_could_stay(tally.floor, limits, before, a, b, moving, score)
    if should_stay(moving, score, limits) {
      tally.move(b, other_today)
      return true
    }
  }

  tally.move(a, proposed)
  false
}

// Leaves every team in today's zone, if they could all stay.
fn try_all_staying(edit tally: Tally, limits: Limits) {
  claim identical(tally.floor, old tally.floor)
  claim is_trimmed_from(tally.floor, limits, tally.layout, old tally.layout)
  claim if could_all_stay(tally.floor, limits, old tally.layout) {
    tally.layout == tally.floor.office.today()
  } else {
    tally.layout == old tally.layout
  }

  today = tally.floor.office.today()
  staying = tally.floor.recount(today)
  proof plan.score_tells_what_is_allowed(tally.floor, today, staying, limits.max_moved)
  if staying.keeps_rules(limits.max_moved) and should_stay(tally.score(), staying, limits) {
    tally.move_all(today)
  }
}

// Leaves moves out until there's none left to leave out.
fn settled(start: Tally, limits: Limits) -> Tally {
  claim identical(result.floor, start.floor)
  claim is_settled(start.floor, limits, result.layout)
  claim is_trimmed_from(start.floor, limits, result.layout, start.layout)
  claim if is_settled(start.floor, limits, start.layout) { result.layout == start.layout }

  var tally = copy start

  // A team that stays frees desks and changes what others save, so those are tried again.
  loop {
    // Each move that's left out saves too little, so any number of them do together.
    invariant is_trimmed_from(start.floor, limits, tally.layout, start.layout)

    var is_done = true
    for team in 0..tally.layout.size {
      invariant if is_done {
        every a in 0..team {
          every b in 0..start.layout.size {
            not could_stay(start.floor, limits, tally.layout, a, b)
          }
        }
      }

      while try_single_staying(edit tally, limits) { is_done = false }
      if try_pair_staying(edit tally, limits, team) { is_done = false }
    }

    if is_done { break }
  }

  try_all_staying(edit tally, limits)
  tally
}

// Says whether `tally` makes no move that `other` doesn't, and keeps the rules if `other` does.
fn only_leaves_out(tally: Tally, other: Tally, max_moved: Size) -> Bool {
  for team, zone in tally.layout {
    if zone != other.layout[team] and zone != tally.floor.office.teams[team].today { return false }
  }

  tally.score().keeps_rules(max_moved) or not other.score().keeps_rules(max_moved)
}

// Returns a search's layout without its needless moves.
pub fn trimmed(floor: Floor, limits: Limits, proposed: [Size]) -> List<Size> {
  require floor.office.seats_every_team(proposed)
  claim is_settled(floor, limits, result) and is_trimmed_from(floor, limits, result, proposed)

  // A layout whose moves all save enough loses none of them.
  claim if is_settled(floor, limits, proposed) { result == proposed }

  any_saving = Limits { ..limits, min_saving: 0 }
  var start = Tally(floor)
  start.move_all(proposed)

  // Moves that save nothing go first, before another team that stays can take back their desks.
  while try_single_staying(edit start, any_saving) {}
  baseline = settled(start, any_saving)
  if limits == any_saving { return baseline.layout }

  // A least saving may only leave more out than the baseline does. Starting from the baseline makes
  // sure of that, but it's the second choice, since pairs have already been left out of it.
  singles_first = settled(start, limits)
  if only_leaves_out(singles_first, baseline, limits.max_moved) { return singles_first.layout }
  settled(baseline, limits).layout
}
