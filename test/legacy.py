#!/usr/bin/env python3
"""Tests the old Python module by itself."""

import sys
import unittest
from dataclasses import replace
from pathlib import Path

sys.dont_write_bytecode = True
sys.path.insert(0, str(Path(__file__).resolve().parent.parent / "legacy"))

from seating import Office, random_swaps, walking_distances

# Three zones in a row, and the teams at the two ends work together.
ROW = Office(
    desks=[4, 4, 4],
    distances=[[0, 10, 30], [10, 0, 20], [30, 20, 0]],
    borders=[[True, True, False], [True, True, True], [False, True, True]],
    people=[4, 3, 4],
    quiet=[],
    loud=[],
    contacts=[(0, 2, 5)],
    today=[0, 1, 2],
)


class WalkingDistances(unittest.TestCase):
    def test_takes_the_shorter_way_round(self):
        walkways = [(0, 1, 10), (2, 1, 20), (0, 2, 31)]
        self.assertEqual(walking_distances(3, walkways), ROW.distances)

    def test_has_no_distance_to_a_zone_that_is_cut_off(self):
        self.assertEqual(walking_distances(2, []), [[0, None], [None, 0]])


class RandomSwaps(unittest.TestCase):
    def walking_after(self, office, max_moved=11):
        return office.walking(random_swaps(office, max_moved, tries=100, seed=1))

    def test_brings_partners_together(self):
        self.assertEqual(self.walking_after(ROW), 50)

    def test_keeps_to_the_move_limit(self):
        self.assertEqual(self.walking_after(ROW, max_moved=6), 150)

    def test_does_not_overfill_a_zone(self):
        self.assertEqual(self.walking_after(replace(ROW, desks=[4, 3, 4])), 150)

    def test_keeps_quiet_and_loud_apart(self):
        self.assertEqual(self.walking_after(replace(ROW, quiet=[0], loud=[2])), 150)


unittest.main()
