# Notes

## Open questions about the spec
- Two moves are only to be left out together when none can be left out by itself. With
  `--min-saving`, that can clash with rule 11: a team that stays may take the desks of a pair that
  moves for nothing, and that a run without the option leaves out. Just there, rule 11 wins, and
  the option starts from that run's layout. Should single moves go first there too?

## Rules that must always hold
1. No zone holds more people than it has desks.
2. A quiet team never borders a loud one.
3. The running score, needs included, always equals a full recount.
4. The accepted plan never moves more people than the designer allowed.
5. Every team has a zone, and the plan's walking and people moved are the true figures.
6. Nobody moves for nothing: no team that moves, and no two together, could stay with the rules kept
   and no more walking. If today's layout keeps the rules, a plan that moves anyone has less walking
   than today. A need is a rule, so a move that it calls for isn't for nothing. Three teams that
   could only stay together needn't be tried.
7. Every distance is the shortest walk along the office's walkways, whatever Python answers.
8. The accepted plan meets every need.
9. A reason given for having no plan is true: no layout could keep the rules.
10. No team that the plan moves, and no two together, could stay with the rules kept and save less
    than `--min-saving` for each of their people.
11. `--min-saving` only leaves moves out of the layouts of a run without it, and never turns one that
    keeps the rules into one that doesn't. At 0 it changes nothing.
12. If today's layout keeps the rules, the plan as a whole saves at least `--min-saving` for each
    person it moves.
13. On full and busy offices, a change to the search leaves plans on the whole as good, found as often
    and about as fast. A seed's plan may change.

## Other rules that a user would notice
- The spec's "both layouts" are the random swaps' and the tabu search's. Today's is recounted and
  shown beside them. If the random swaps do better, their layout is accepted.
- A quiet team may not share a zone with a loud one. Sharing counts as bordering.
- If today's layout breaks a rule or a need, the plan has to mend it within the move limit, even if
  that means more walking. If no such plan is found, none is presented.
- By default any saving is worth a move, so any number of people within the limit may move to save a
  meter a week. `--min-saving` sets what a move has to save, and exactly that much is enough.
- Single moves that save nothing are left out before those that save less than `--min-saving`.
- The plan doesn't say which moves were kept only for a rule.
- A search's layout that breaks a rule is weighed as a whole too, if today's keeps them all.
- A search's layout that breaks a rule also loses its moves that fall short of `--min-saving`, unless
  that would add to its people without a desk, its noise clashes or its unmet needs.
- A team is never split between zones. A designer who wants that lists it as two teams.
- All of a team's needs apply. Needs that contradict each other aren't bad input, and leave no plan.
- The tabu search works toward the needs. The random swaps don't know them, but are judged by them.
- Walking within a zone counts as 0 meters.
- Contacts that name the same two teams are added up, in either order.
- A tie in walking goes to the layout that moves fewer people, and then to the one listed first.
- The table of layouts names the first rule that each breaks: desks, noise, the needs as listed, and
  then the move limit. It's printed even if there's no plan, and so is the table of needs.
- With no plan, the message names the first team that's too large for every zone that it may use. If
  there's none, it gives the people whom `only_in` and `never_in` move, if they're over the limit.
- Names have to match exactly, so two that only look alike are different. A blank, repeated or
  unknown name is refused, and so are an unknown field, a team of no people, and a walkway, border,
  contact or need whose two ends are the same.
- A need is refused unless it's exactly one of the five kinds, so a field that's `null` is too. A need
  that's listed twice is accepted, and gets two rows.
- Numbers are whole. An office is refused if its total people, meters or trips, or its total meters
  times its total trips, is over 2^56.
- The seating plan lists every zone that has desks, even an empty one. A zone with no desks is left
  out. A team that starts in one has to move, so that's a way to place a new team.
