#!/usr/bin/env python3
"""Audits the built program's plans with --min-saving, beside those of the same runs without it."""

import random
import sys
import unittest

sys.dont_write_bytecode = True
from audit import audit
from offices import grid_office, plant_needs, random_need, small_office


class MinSaving(unittest.TestCase):
    def spared(self, office, max_moved, steps, min_saving):
        """Returns how many fewer people the tabu search's layout moves with the option."""
        before = audit(office, max_moved, steps, swaps=500)
        after = audit(office, max_moved, steps, swaps=500, min_saving=min_saving)
        self.assertTrue(after.has_plan or not before.has_plan)
        for name, score in before.scores.items():
            self.assertLessEqual(after.scores[name].moved, score.moved)
        return before.scores["Tabu search"].moved - after.scores["Tabu search"].moved

    def test_some_small_offices_are_spared_moves(self):
        counts = []
        for seed in range(20):
            small, rng = small_office(seed), random.Random(-seed)
            small["needs"] = [random_need(small, rng) for _ in range(seed % 2)]
            min_saving = rng.choice([1, 50, 200, 2**56])
            counts.append(self.spared(small, max_moved=24, steps=200, min_saving=min_saving))
        self.assertTrue(any(counts))

    def test_a_full_floor_is_weighed_as_a_whole(self):
        # With no spare desk, few teams could stay singly or in pairs.
        full = grid_office(side=4, spare_desks=[0])
        self.assertGreater(self.spared(full, max_moved=300, steps=1000, min_saving=1000), 0)

    def test_moves_are_left_out_beside_those_that_needs_call_for(self):
        needy = grid_office(side=5, spare_desks=range(9))
        plant_needs(needy, broken=6, kept=10, seed=0)
        self.assertGreater(self.spared(needy, max_moved=300, steps=1000, min_saving=400), 0)

    def test_300_teams_are_spared_moves(self):
        large = grid_office(side=10, spare_desks=range(9))
        self.assertGreater(self.spared(large, max_moved=700, steps=300, min_saving=1000), 0)


unittest.main()
