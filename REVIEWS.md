# Reviews

## 2027-01-07, at 934c831
**No bug found.**

### What was tried
All of it ran through the built program.
- 2,500 drawn offices of up to 7 teams, with and without needs, against a trial of every layout.
  Each got a plan if one existed, and all but two got the very best. Each was run again with
  `--min-saving`, and both outputs passed test/audit.py's check of every cell.
- 200 drawn floors of 27 to about 80 teams, nearly all broken today and with a known plan, at three
  move limits: a closed zone, a large new team, teams that sit alone, a ring of swaps, a chain of
  tied teams, noise and many needs. Only the large new team was ever missed (see 2).
- Files that are empty, cut short, doubled, not UTF-8 or have a repeated key; control, wide and
  invisible characters in names; parallel walkways; no teams; numbers at 2^56; bad option values;
  and a saving that's exactly enough, or just short.
- A pipe as the file, the output fed back in, a link to the program, a full disk, a missing
  main.foreign, a stray seating.py, and killing either process in mid-run.
- 3,072 teams (200 steps and swaps, 140 s), 1,500 corridor zones (35 s) and 1,000 needs (23 s).

### For the owner to decide
These are gaps that the ticket, README.md or NOTES.md allows, but that could hurt a designer.

1. **A plan can fall far short of `--min-saving`, and doesn't say so.** Zones A, B and C have 11
   desks each, and are all 1 m apart. One-person teams a, b and c are each `only_in` the zone of
   their letter. Ten-person teams X, Y and Z sit in A, B and C, and make a trip a week to b, c and
   a. Today keeps the rules. `--max-moved 30 --min-saving 1000` moves 30 people to save 3 meters,
   since the three can only stay together. In 8 of the 2,500 small offices, too, today kept the
   rules and the plan as a whole saved less than was asked. Should today be accepted then, or the
   plan carry a warning?
2. **A plan that makes room for a large new team can be missed.** The floors had three teams a zone,
   and a new team that fills one zone, whose three teams fit elsewhere. So four moves make a plan.
   With `--max-moved` at just those people, 5 of 25 floors got no plan. One, of 76 teams and no spare
   desk, needs 60 people to move. It got none at 60 with eight seeds or ten times the steps, and
   none at 70, 80 or 100. All 25 got one when everyone could move. The message doesn't say that a
   plan may still exist. Should it?
3. **A move that adds walking can take a good one with it.** Zones A to D have 20 desks each, in a
   row 10 m apart. Two-person teams T0 to T5 sit in B, A, D, C, B and B. The trips are T3-T5 3,
   T3-T2 8, T2-T1 5 and T5-T0 6. Run it with `--max-moved 12 --steps 0 --swaps 200 --min-saving 1`.
   The swaps move T1 to D, which saves 50 m, and T3 to B, which adds 50. Both are left out, for
   130 m a week, where leaving out just T3's gives 80. NOTES.md says that single moves go first, but
   also that the option starts from the layouts of a run without it, and this pair is already gone
   from those. The ticket allows any order, and wants that run unchanged. With the default steps
   the tabu search wins here, and only the random swaps' row looks worse. Is that acceptable?
4. **With many contacts, the old random swaps take most of the time.** With 432 teams and a contact
   for every two, `--max-moved 4000 --steps 100` took 198 s, and 1 s with `--swaps 0`, whose tabu
   search did just as well. README.md only advises fewer steps. Should it advise fewer swaps too?
