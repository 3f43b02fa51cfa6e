#!/usr/bin/env python3
"""Audits the built program's plans for small, large and full offices."""

import sys
import unittest
from itertools import product

sys.dont_write_bytecode = True
from audit import audit
from model import people
from offices import grid_office, misplace, small_office


class SmallOffices(unittest.TestCase):
    def test_each_layout_is_accepted_for_some_and_some_have_no_plan(self):
        # With no steps the tabu search stays put, which lets the random swaps win.
        accepted = {
            audit(small_office(seed), max_moved=seed % 12, steps=steps, swaps=100).accepted
            for seed, steps in product(range(30), [0, 200])
        }
        self.assertEqual(accepted, {"Today", "Tabu search", "Random swaps", None})


class LargeOffices(unittest.TestCase):
    def check_beats_the_swaps(self, office, max_moved):
        result = audit(office, max_moved, steps=3000)
        self.assertEqual(result.accepted, "Tabu search")
        swapped = result.scores["Random swaps"]
        self.assertLess(result.scores["Tabu search"].walking, 0.9 * swapped.walking)

    def test_the_search_beats_the_swaps_with_300_teams(self):
        self.check_beats_the_swaps(grid_office(side=10, spare_desks=range(5)), max_moved=700)

    def test_the_search_beats_the_swaps_if_every_desk_is_taken(self):
        self.check_beats_the_swaps(grid_office(side=7, spare_desks=[0]), max_moved=400)

    def test_the_search_beats_the_swaps_if_some_zones_are_overfull(self):
        self.check_beats_the_swaps(grid_office(side=7, spare_desks=range(-2, 6)), max_moved=300)

    def test_300_new_teams_are_seated_though_each_takes_a_step(self):
        new = grid_office(side=10, spare_desks=range(3))
        new["zones"].append({"name": "Lobby", "desks": 0})
        new["walkways"].append({"between": ["Lobby", "Zone 0"], "meters": 5})
        for team in new["teams"]:
            team["zone"] = "Lobby"
        self.assertTrue(audit(new, people(new["teams"]), steps=1000, swaps=0).has_plan)


class FullFloors(unittest.TestCase):
    def test_more_people_than_desks_get_no_plan(self):
        crowded = grid_office(side=5, spare_desks=[-1, 0])
        self.assertFalse(audit(crowded, max_moved=999, steps=300).has_plan)

    def test_a_higher_limit_does_not_lose_a_plan_of_three_moves(self):
        full = grid_office(side=4, spare_desks=[0], seed=30)
        for limit in misplace(full, count=3, seed=30), people(full["teams"]):
            with self.subTest(limit=limit):
                self.assertTrue(audit(full, limit, steps=3000, swaps=0).has_plan)

    def test_teams_in_the_wrong_zones_are_put_right(self):
        # Each of these floors is made from a layout that keeps the rules, so each has a plan.
        for seed in range(24):
            full = grid_office(side=4, spare_desks=[0], seed=seed)
            del full["contacts"][[15, 48, 96][seed % 3] :]
            misplace(full, count=[4, 8][seed % 2], seed=seed)
            with self.subTest(seed=seed):
                self.assertTrue(audit(full, people(full["teams"]), steps=5000, swaps=0).has_plan)


unittest.main()
