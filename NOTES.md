# Notes

## Rules that must always hold
1. The accepted plan keeps the rules. Every team has a zone, no zone holds more people than it has
   desks, no quiet team shares or borders a loud team's zone, every need is met, and no more people
   move than the designer allowed.
2. Every figure is true. The running score, needs included, always equals a full recount, and so do
   the plan's walking and people moved. Every distance is the shortest walk along the office's
   walkways, whatever Python answers.
3. Nobody moves for too little, which is to save no walking, or less than `--min-saving` for each
   person. No team that the plan moves, and no two together, move for too little if they could stay
   with the rules kept. If today's layout keeps the rules, the same goes for all the plan's moves
   together. Other groups of three or more needn't be tried.
4. `--min-saving` only leaves moves out of the layouts of a run without it, and never turns one that
   keeps the rules into one that doesn't. Where that clashes with the order of leaving moves out
   (below), this rule wins, and the option starts from that run's layout.
5. A reason given for having no plan is true: no layout could keep the rules.

## Other rules that a user would notice
### Leaving moves out
- By default any saving is worth a move, so any number of people within the limit may move to save a
  meter a week. Exactly `--min-saving` for each person is enough.
- A move's saving is how much more walking there would be with that team back in today's zone, and
  everyone else where the layout puts them.
- Moves are left out of both searches' layouts before they're compared, until none is left. The part
  of `--max-moved` that's freed isn't spent again.
- Single moves that save nothing go first, and then those that save less than `--min-saving`. Two
  moves are only left out together when none can be left out by itself.
- Last, if today keeps the rules, a layout's remaining moves are weighed all together, even if that
  layout breaks a rule. If they fall short, its row shows today's layout.
- With `--min-saving`, a layout that breaks a rule also loses its moves that fall short, unless that
  would add to its people without a desk, its noise clashes or its unmet needs.
- The plan doesn't say which moves were kept only for a rule.

### Choosing and printing the plan
- The spec's "both layouts" are the random swaps' and the tabu search's.
- The tabu search works toward the needs. The random swaps don't know them, but are judged by them.
- A tie in walking goes to the layout that moves fewer people, and then to the one listed first.
- The table of layouts names the first rule that each breaks: desks, noise, the needs as listed, and
  then the move limit. It's printed even if there's no plan, and so is the table of needs, without
  its `Plan` column.
- With no plan, the message names the first team that's too large for every zone that it may use. If
  there's none, it gives the people whom `only_in` and `never_in` move, if they're over the limit.
- The seating plan lists every zone that has desks, even an empty one, and no other.

### The office file
- A team is never split between zones. A designer who wants that lists it as two teams.
- A team that starts in a zone with no desks has to move, so that's a way to place a new team.
- Walking within a zone counts as 0 meters.
- Contacts that name the same two teams are added up, in either order.
- All of a team's needs apply. Needs that contradict each other aren't bad input, and leave no plan.
- Names have to match exactly, so two that only look alike are different. A blank, repeated or
  unknown name is refused, and so are an unknown field, a team of no people, and a walkway, border,
  contact or need whose two ends are the same.
- A need is refused unless it's exactly one of the five kinds, so a field that's `null` is too. A need
  that's listed twice is accepted, and gets two rows.
- Numbers are whole, and meters may be 0. An office is refused if its total people, meters or trips,
  or its total meters times its total trips, is over 2^56.
