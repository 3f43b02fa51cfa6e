#!/usr/bin/env python3
"""Audits the built program's plans with --min-saving, beside those of the same runs without it."""

import random
import sys

sys.dont_write_bytecode = True
from audit import audit
from offices import grid_office, plant_needs, random_need, small_office


def spared(office, max_moved, steps, min_saving):
    """Returns how many fewer people the tabu search's layout moves with the option."""
    before, had_plan = audit(office, max_moved, steps, swaps=500)
    after, has_plan = audit(office, max_moved, steps, swaps=500, min_saving=min_saving)
    assert has_plan or not had_plan
    assert all(after[name].moved <= before[name].moved for name in before)
    return before["Tabu search"].moved - after["Tabu search"].moved


counts = []
for seed in range(20):
    small, rng = small_office(seed), random.Random(-seed)
    small["needs"] = [random_need(small, rng) for _ in range(seed % 2)]
    counts.append(spared(small, 24, steps=200, min_saving=rng.choice([1, 50, 200, 2**56])))
assert any(counts)

# With no spare desk, few teams could stay alone or in pairs, so the whole layout has to be weighed.
full = grid_office(side=4, spare_desks=[0])
assert spared(full, max_moved=300, steps=1000, min_saving=1000) > 0

# Today breaks six needs among 75 teams, so some moves are kept whatever they save.
needy = grid_office(side=5, spare_desks=range(9))
plant_needs(needy, broken=6, kept=10, seed=0)
assert spared(needy, max_moved=300, steps=1000, min_saving=400) > 0

large = grid_office(side=10, spare_desks=range(9))
assert spared(large, max_moved=700, steps=300, min_saving=1000) > 0
