#!/usr/bin/env python3
"""Tests what the old module's cleaning does with rows that share core."""

import unittest
from decimal import Decimal
from itertools import combinations, product

from cleaning_helpers import HEADER, CleaningTest, TableError, clean, sample

ASSAYS = {"2": 2, "85.2": "85.2", "+.20e1": 2, "<20": 0}
ASSAYS |= {">9": 9, ">10": 10, "> 1e1": 10, ">100": 100}


def repeats_of_one_core():
    """Yields a table for each sequence of grades that has an assay, and its assays by line."""
    for size in range(1, 5):
        for cells in product([*ASSAYS, "NS", "-0.01"], repeat=size):
            if assays := {line: cell for line, cell in enumerate(cells, 2) if cell in ASSAYS}:
                yield HEADER + "".join(f"0,1,{cell}\n" for cell in cells), assays


class Repeats(CleaningTest):
    def test_the_first_measured_assay_of_a_repeated_sample_stands(self):
        self.assert_cleans("0,1,IS\n0,1,2\n0.0,1.00,9\n", [sample(3, 0, 1, 2)], [2, 4])

    def test_a_reading_above_the_range_stands_only_if_no_assay_says_more(self):
        for text, assays in repeats_of_one_core():
            [kept] = clean(text)[0][""]
            self.assertEqual(kept.grade, Decimal(ASSAYS[assays[kept.line]]), text)
            for line, cell in assays.items():
                if assays[kept.line].startswith(">"):
                    self.assertTrue(cell.startswith(">"), text)
                    self.assertLessEqual((ASSAYS[cell], -line), (kept.grade, -kept.line), text)
                elif line < kept.line:
                    self.assertTrue(cell.startswith(">"), text)

    def test_an_assay_that_is_left_out_has_one_note_with_both_grades_as_written(self):
        for text, assays in repeats_of_one_core():
            holes, notes = clean(text)
            [kept] = holes[""]
            for line, cell in assays.items():
                if line != kept.line:
                    grades = f"grade '{assays[kept.line]}' stands, not '{cell}'"
                    expected = [f"repeats line {kept.line}, so it's left out: {grades}"]
                elif cell[0] in "<>":
                    reason = f"grade '{cell}' is beyond the assay's range"
                    expected = [f"{reason}, and counts as {ASSAYS[cell]}"]
                else:
                    expected = []
                self.assertEqual([n.message for n in notes if n.line == line], expected, text)


class Overlaps(CleaningTest):
    def test_overlaps_are_refused_even_with_lost_core(self):
        for rows in ["0,2,1\n1,3,1\n", "0,2,1\n0.5,1,LC\n"]:
            self.assert_refused(HEADER + rows, "line 3: this sample overlaps the one on line 2")

    def test_two_rows_are_refused_just_if_they_share_some_core_but_not_all(self):
        pieces = list(combinations(range(4), 2))
        for (a, b), (c, d), grade in product(pieces, pieces, ["1", "NS"]):
            text = f"{HEADER}{a},{b},1\n{c},{d},{grade}\n"
            if max(a, c) < min(b, d) and (a, b) != (c, d):
                self.assertRaisesRegex(TableError, "overlaps", clean, text)
            else:
                self.assertIn(sample(2, a, b, 1), clean(text)[0][""])


unittest.main()
