# Notes

## Open questions about the spec
- **Which are "both layouts"?** Taken as the random swaps' and the tabu search's. Today's layout
  is recounted and shown beside them, which covers the other reading too.
- **What if the random swaps do better?** Then their layout is accepted, since the designer wants
  the better plan whoever found it.
- **May a quiet team share a zone with a loud one?** No. Sharing counts as bordering.
- **What if today's layout already breaks a rule?** The plan has to mend it within the move limit,
  even if that means more walking. If no such plan is found, none is presented.
- **Is a tiny saving worth a move?** Taken as yes. Within the limit, any number of people may move to
  save one meter a week.
- **May a team be split between zones?** No. A designer who wants that lists it as two teams.

## Rules that must always hold
1. No zone holds more people than it has desks.
2. A quiet team never borders a loud one.
3. The running score always equals a full recount.
4. The accepted plan never moves more people than the designer allowed.
5. Every team has a zone, and the plan's walking and people moved are the true figures.
6. Nobody moves for nothing: no team that moves, and no two together, could stay with the rules kept
   and no more walking. If today's layout keeps the rules, a plan that moves anyone has less walking
   than today.
7. Every distance is the shortest walk along the office's walkways, whatever Python answers.

## Other rules that a user would notice
- Walking within a zone counts as 0 meters.
- Contacts that name the same two teams are added up, in either order.
- A tie in walking goes to the layout that moves fewer people, and then to the one listed first.
- If there's no plan, the table of layouts is still printed, with the first rule that each breaks.
- Names have to match exactly. A blank, repeated or unknown name is refused, and so are an unknown
  field, a team of no people, and a walkway, border or contact whose two ends are the same.
- Numbers are whole. An office is refused if its total people, meters or trips, or its total meters
  times its total trips, is over 2^56.
- The seating plan lists every zone that has desks, even an empty one. A zone with no desks is left
  out. A team that starts in one has to move, so that's a way to place a new team.
