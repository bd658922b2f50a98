#!/usr/bin/env python3
"""Tests how the old module's cleaning sorts rows into holes."""

import sys
import unicodedata
import unittest
from itertools import combinations, product

from cleaning_helpers import CleaningTest, TableError, clean, sample


class Holes(CleaningTest):
    def test_holes_keep_their_order_and_samples_are_sorted(self):
        text = "\ufeffHole_ID, From ,TO,Au,Cu\r\nB,10,11,2,9\r\n\r\nA,0,1, 5e-2 ,9\r\nB,9,10,1,9\r\n"
        holes, notes = clean(text, "AU")
        self.assertEqual(list(holes), ["B", "A"])
        self.assertEqual(holes["B"], [sample(5, 9, 10, 1), sample(2, 10, 11, 2)])
        self.assertEqual(holes["A"], [sample(4, 0, 1, "0.05")])
        self.assertEqual(notes, [])

    def test_a_hole_with_no_assays_is_kept_but_a_control_sample_names_no_hole(self):
        holes, _ = clean("hole,from,to,grade\nB,,,1\nC,,,1\n,,,1\nA,0,1,NS\nB,0,1,0\n")
        self.assertEqual(list(holes.items()), [("A", []), ("B", [sample(6, 0, 1, 0)])])


# The names in a group differ only in case or by invisible characters.
SAME_HOLE = [
    ["DH1", "dh1", "DH\ufeff1", "d\u00adH1\u200b\u200e", "DH1 \u200b"],
    ["DH-1"],
    ["DH 1", "dh \u20601"],
    ["DH\uff11"],
    ["Straße", "STRASSE"],
    ["É1", "é1"],
    ["E1"],
]


def table_of_holes(names):
    return "hole,from,to,grade\n" + "".join(f"{name},0,1,2\n" for name in names)


class Names(CleaningTest):
    def test_any_other_slip_in_a_name_makes_another_hole(self):
        names = ["DH-1", "dh-2", "DH1", "DH_1", "DH 1", "DH-01"]
        holes, notes = clean(table_of_holes(names))
        self.assertEqual(holes, {name: [sample(at, 0, 1, 2)] for at, name in enumerate(names, 2)})
        self.assertEqual(notes, [])

    def test_a_byte_order_mark_at_the_start_of_any_line_changes_nothing(self):
        rows = [
            ["hole", "from", "to", "grade"],
            ["A", "0", "1", "2"],
            [],
            [" A", "0", "1", "3"],
            ['"A"', '"1"', '"2"', '"4"'],
        ]
        choices = product(["", "\ufeff", "\ufeff\ufeff"], repeat=len(rows) + 1)
        for marks, first, ending in product(choices, range(4), ["\n", "\r\n", "\r"]):
            lines = [",".join(cells[first:] + cells[:first]) + ending for cells in rows] + [""]
            text = "".join(mark + line for mark, line in zip(marks, lines))
            self.assertEqual(clean(text), clean("".join(lines)), text)

    def test_no_change_of_case_or_format_character_makes_another_hole(self):
        for char in map(chr, range(sys.maxunicode + 1)):
            others = {char.upper(), char.lower(), char.title()} - {char}
            pairs = [(f"A{char}1", f"A{other}1") for other in others]
            if unicodedata.category(char) == "Cf":
                pairs += [("A1", name) for name in [f" {char}A1", f"A{char}1", f"A1{char}"]]
            for names in pairs:
                self.assertRaisesRegex(TableError, "only in case", clean, table_of_holes(names))

    def test_a_table_is_refused_just_if_it_names_a_hole_in_two_ways(self):
        """The message has the first two such names, and the first line of each."""
        group_of = {name: at for at, group in enumerate(SAME_HOLE) for name in group}
        kinds = ["0,1,2", "0,1,NS", ",,2"]
        for rows in product(product(group_of, kinds), repeat=3):
            text = "hole,from,to,grade\n" + "".join(f"{name},{rest}\n" for name, rest in rows)
            named = [(line, name) for line, (name, rest) in enumerate(rows, 2) if rest != ",,2"]
            messages = [
                f"line {line}: hole {name!r} differs from {other!r} on line {other_line} "
                "only in case or by invisible characters"
                for (other_line, other), (line, name) in combinations(named, 2)
                if name != other and group_of[name] == group_of[other]
            ]
            if messages:
                self.assert_refused(text, messages[0])
            else:
                self.assertEqual(set(clean(text)[0]), {name for _, name in named}, text)


unittest.main()
