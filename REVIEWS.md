# Reviews

## 2027-01-07, at 934c831
**No bug found.**

### What was tried
All of it ran through the built program.
- 2,500 drawn offices of up to 7 teams, with and without needs, against a trial of every layout.
  Each got a plan if one existed, and all but two got the very best. Each was run again with
  `--min-saving`, and both outputs passed test/audit.py's check of every cell.
- 200 drawn floors of 27 to about 80 teams, nearly all broken today and with a known plan, at three
  move limits: a closed zone, a large new team, teams that sit alone, a ring of swaps, a chain of
  tied teams, noise and many needs. Only the large new team was ever missed (see 2).
- Files that are empty, cut short, doubled, not UTF-8 or have a repeated key; control, wide and
  invisible characters in names; parallel walkways; no teams; numbers at 2^56; bad option values;
  and a saving that's exactly enough, or just short.
- A pipe as the file, the output fed back in, a link to the program, a full disk, a missing
  main.foreign, a stray seating.py, and killing either process in mid-run.
- 3,072 teams (200 steps and swaps, 140 s), 1,500 corridor zones (35 s) and 1,000 needs (23 s).

### For the owner to decide
These are gaps that the ticket, README.md or NOTES.md allows, but that could hurt a designer.

1. **A plan can fall far short of `--min-saving`, and doesn't say so.** Zones A, B and C have 11
   desks each, and are all 1 m apart. One-person teams a, b and c are each `only_in` the zone of
   their letter. Ten-person teams X, Y and Z sit in A, B and C, and make a trip a week to b, c and
   a. Today keeps the rules. `--max-moved 30 --min-saving 1000` moves 30 people to save 3 meters,
   since the three can only stay together. In 8 of the 2,500 small offices, too, today kept the
   rules and the plan as a whole saved less than was asked. Should today be accepted then, or the
   plan carry a warning?
2. **A plan that makes room for a large new team can be missed.** The floors had three teams a zone,
   and a new team that fills one zone, whose three teams fit elsewhere. So four moves make a plan.
   With `--max-moved` at just those people, 5 of 25 floors got no plan. One, of 76 teams and no spare
   desk, needs 60 people to move. It got none at 60 with eight seeds or ten times the steps, and
   none at 70, 80 or 100. All 25 got one when everyone could move. The message doesn't say that a
   plan may still exist. Should it?
3. **A move that adds walking can take a good one with it.** Zones A to D have 20 desks each, in a
   row 10 m apart. Two-person teams T0 to T5 sit in B, A, D, C, B and B. The trips are T3-T5 3,
   T3-T2 8, T2-T1 5 and T5-T0 6. Run it with `--max-moved 12 --steps 0 --swaps 200 --min-saving 1`.
   The swaps move T1 to D, which saves 50 m, and T3 to B, which adds 50. Both are left out, for
   130 m a week, where leaving out just T3's gives 80. NOTES.md says that single moves go first, but
   also that the option starts from the layouts of a run without it, and this pair is already gone
   from those. The ticket allows any order, and wants that run unchanged. With the default steps
   the tabu search wins here, and only the random swaps' row looks worse. Is that acceptable?
4. **With many contacts, the old random swaps take most of the time.** With 432 teams and a contact
   for every two, `--max-moved 4000 --steps 100` took 198 s, and 1 s with `--swaps 0`, whose tabu
   search did just as well. README.md only advises fewer steps. Should it advise fewer swaps too?

## 2027-01-07, second review, at c3a6226
**One bug found.**

### Bug: a few teams with no contacts keep the search from a plain saving
Run this office with `--max-moved 28`.

```json
{
  "zones": [
    {"name": "A", "desks": 30}, {"name": "B", "desks": 30}, {"name": "C", "desks": 30},
    {"name": "D", "desks": 30}, {"name": "E", "desks": 30}, {"name": "F", "desks": 30}
  ],
  "walkways": [
    {"between": ["A", "B"], "meters": 20}, {"between": ["B", "C"], "meters": 20},
    {"between": ["C", "D"], "meters": 20}, {"between": ["D", "E"], "meters": 20},
    {"between": ["E", "F"], "meters": 20}
  ],
  "borders": [],
  "teams": [
    {"name": "Apps", "people": 4, "zone": "A"}, {"name": "Testing", "people": 4, "zone": "A"},
    {"name": "Sales", "people": 4, "zone": "F"}, {"name": "Support", "people": 4, "zone": "F"},
    {"name": "Legal", "people": 4, "zone": "B"}, {"name": "Payroll", "people": 4, "zone": "C"},
    {"name": "Audit", "people": 4, "zone": "D"}
  ],
  "contacts": [
    {"between": ["Apps", "Testing"], "trips": 60}, {"between": ["Sales", "Support"], "trips": 60},
    {"between": ["Testing", "Support"], "trips": 25}
  ]
}
```

- **The right answer** is 0 meters a week with 8 people moved: Apps and Testing go to F, or Sales and
  Support to A. Legal, Payroll and Audit visit nobody and are in nobody's way. The program finds that
  plan if they're taken out of the file, or if each is `only_in` its own zone.
- **The program** prints `Accepted: Today`, at 2,500 meters a week, and exits with 0. So the designer
  is told to change nothing, where two moves would end all the walking.
- **README.md's remedies don't help.** It's the same with each seed from 1 to 100, each limit from 8
  to 28, and ten million steps. README.md does say that the best layout may be missed, above all if
  every desk is taken. But this is seven teams with 152 spare desks, so I count it as a bug.
- **It's common.** I drew 100 offices with 8 zones of 30 desks in a row, 10 to 25 m apart, 8 teams of
  3 to 7 people and 10 contacts of 5 to 60 trips, and let everyone move. Then I added four teams with
  no contacts, each with new desks of its own, so that every earlier plan still held. The plan got
  worse in 67 and better in 8, and the total walking tripled, from 44,850 to 141,459. On fuller floors
  of 48 teams, five such teams made no difference on average.
- **Teams with few trips do it too.** Give each of the three one trip a week to Apps. The plan moves
  those 12 people to A, and leaves 2,500 meters. Moving Sales and Support there too would leave 0.

### What else was tried
All of it ran through the built program, and showed nothing wrong but the gap below.
- 800 drawn offices of 4 to 14 zones, and examples/office.json at 24 limits, against a separate
  annealing search. It never beat the example's plans. In 22 of the 800 the plan lost over a tenth of
  the saving, and 20 of those were drawn with some teams left out of the contacts.
- 1,153 offices that one change had broken, such as a team that grew or a new need, and that have a
  known plan, at three limits. All got a plan when everyone could move, and three missed one at a
  lower limit (see 5).
- 600 runs against a build from before `--min-saving`. Without the option, and with 0, the output was
  the same byte for byte. On 147 teams the time was the same too.
- 1,000 offices with and without `--min-saving`, mostly with searches cut short, by test/audit.py.
- 147 teams with a corridor in each walkway, in several buildings, with meters a million times as
  large, with all tied to one team, and with 780 ties. None took over 19 s.
- An empty or misleading environment, closed standard streams, the program in an oddly named folder,
  24 runs at once, a byte order mark, CRLF, and values of the wrong type in the file.

### For the owner to decide
5. **Gap 2 also shows in small offices, where a higher limit can lose a plan.** Zones A to D have 29,
   26, 15 and 24 desks, with walkways A-B 16, C-D 9, A-C 22 and B-D 19. Teams T0 to T7 have 5, 10, 7,
   20, 4, 7, 10 and 10 people, and sit in A, A, A, B, B, C, D and D. T1-T5 make 5 trips, and T2 is
   `only_in` B. Moving T1 and T2 to B, and T3 to A, is a plan for 37 people. The program finds none at
   any limit from 37 to 46, and at 37 only one seed in ten finds it. Another office, of 13 teams, has
   a two-move plan, and got a plan at the limits 7, 9 and 11, but none at 8 or 10. README.md allows
   both. Is that acceptable at this size?
