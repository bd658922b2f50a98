#!/usr/bin/env python3
"""Tests the old module's greedy selection by itself."""

import sys
import unittest
from decimal import Decimal
from pathlib import Path

sys.dont_write_bytecode = True
sys.path.insert(0, str(Path(__file__).resolve().parent.parent / "legacy"))

from drillhole.growing import Limits, Sample, grow


def grown(grades, **limits):
    """Grows at a cutoff of 1, in samples of length 1. An x among the grades is missing core."""
    samples = [
        Sample(Decimal(at), Decimal(at + 1), Decimal(grade))
        for at, grade in enumerate(grades.split())
        if grade != "x"
    ]
    return grow(samples, Limits(cutoff=Decimal(1), **limits))


class Growing(unittest.TestCase):
    def test_nothing_grows_without_ore(self):
        self.assertEqual(grown(""), [])
        self.assertEqual(grown("0 0.9"), [])

    def test_it_crosses_waste_and_trims_it_from_the_ends(self):
        self.assertEqual(grown("0 9 0 2 0"), [(1, 4)])

    def test_it_stops_before_the_average_falls_below_the_cutoff(self):
        self.assertEqual(grown("2 0 1"), [(0, 3)])
        self.assertEqual(grown("1.9 0 1"), [(0, 1), (2, 3)])

    def test_it_stops_at_missing_core(self):
        self.assertEqual(grown("5 x 5"), [(0, 1), (1, 2)])

    def test_it_keeps_each_waste_limit(self):
        self.assertEqual(grown("9 0 2 0 2", max_waste=1), [(0, 3), (4, 5)])
        self.assertEqual(grown("9 0 2 0 2 0 0 2", max_waste_run=1), [(0, 5), (7, 8)])

    def test_the_richer_waste_makes_up_the_minimum_length(self):
        self.assertEqual(grown("0.1 9 0.5", min_length=2), [(1, 3)])
        self.assertEqual(grown("0.1 1.2 0.5", min_length=2), [])

    def test_it_does_not_round(self):
        self.assertEqual(grown("1." + "9" * 40 + " 0", min_length=2), [])

    def test_a_cap_keeps_the_highest_scores_in_depth_order(self):
        self.assertEqual(grown("4 x 2 x 3 3 3", max_stretches=1), [(2, 5)])
        self.assertEqual(grown("4 x 2 x 3 3 3", max_stretches=2), [(0, 1), (2, 5)])

    def test_a_cap_keeps_the_shallower_of_equal_scores(self):
        self.assertEqual(grown("2 2 x 3", max_stretches=1), [(0, 2)])

    def test_a_cap_does_not_round_the_scores(self):
        self.assertEqual(grown("2 x 2." + "0" * 40 + "1", max_stretches=1), [(1, 2)])


unittest.main()
