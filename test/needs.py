#!/usr/bin/env python3
"""Audits the built program's plans for offices with needs."""

import random
import sys
import unittest
from itertools import product

sys.dont_write_bytecode = True
from audit import audit
from model import people
from offices import grid_office, plant_groups, plant_needs, random_need, small_office


class Needs(unittest.TestCase):
    def check_has_plans(self, office, enough):
        """There's a plan if just enough people may move, and if everyone may."""
        for limit in enough, people(office["teams"]):
            with self.subTest(limit=limit):
                self.assertTrue(audit(office, limit, steps=2000, swaps=0).has_plan)

    def test_small_offices_with_a_few_needs_or_an_empty_list(self):
        accepted = set()
        for seed, steps in product(range(30), [0, 200]):
            small, rng = small_office(seed), random.Random(-seed)
            small["needs"] = [random_need(small, rng) for _ in range(seed % 4)]
            accepted.add(audit(small, max_moved=seed % 17, steps=steps, swaps=100).accepted)
        self.assertGreaterEqual(accepted, {"Tabu search", "Random swaps", None})

    def test_a_dozen_broken_needs_among_108_teams_are_mended(self):
        for seed in range(4):
            needy = grid_office(side=6, spare_desks=range(1 + seed), seed=seed)
            with self.subTest(seed=seed):
                self.check_has_plans(needy, plant_needs(needy, broken=12, kept=20, seed=seed))

    def test_five_groups_of_tied_teams_among_95_move_together(self):
        for seed in range(4):
            tied = grid_office(side=5, spare_desks=range(1 + seed), seed=seed)
            with self.subTest(seed=seed):
                self.check_has_plans(tied, plant_groups(tied, seed))


unittest.main()
