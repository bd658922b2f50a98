#!/usr/bin/env python3
"""Tests which columns the old module's cleaning reads."""

import unittest
from itertools import combinations_with_replacement, permutations, product

from cleaning_helpers import CleaningTest, TableError, clean, sample

# These are copied from NOTES.md, and not imported, so that a change to the module's lists fails.
HOLE_HEADINGS = ["hole", "hole_id", "hole_name", "drillhole", "dhid", "bhid"]
FROM_HEADINGS = ["from", "depth_from", "from_m"]
TO_HEADINGS = ["to", "depth_to", "to_m"]

# The headings in a group differ only in case and punctuation.
ALIKE = [["hole"], ["dhid"], ["from"], ["to"], ["Au", "au", "Au(-)"], ["DDH", "d_d_h"], ["-", "_"]]

# In a grade's heading, these hyphens are minus signs, and so these match only themselves.
WITH_MINUS = ["Au(-)", "-"]


def columns_meant(header, grade_name, hole_name, is_one_hole):
    """Returns where the hole, from, to and grade are, or None if the table has to be refused."""

    def among(headings):
        return [at for at, heading in enumerate(header) if heading and heading in headings]

    def named(name, apart=()):
        alike = [h for group in ALIKE if name in group for h in group]
        return among([name]) or among([h for h in alike if h not in apart and name not in apart])

    holes = among(HOLE_HEADINGS) if hole_name is None else named(hole_name)
    if not holes and hole_name is None and (is_one_hole or len(header) == 3):
        holes = [None]

    found = [holes, among(FROM_HEADINGS), among(TO_HEADINGS), named(grade_name, WITH_MINUS)]
    if any(len(columns) != 1 for columns in found):
        return None
    columns = [column for [column] in found]
    return columns if len(set(columns)) == 4 else None


class Columns(CleaningTest):
    def test_each_value_comes_from_the_one_column_that_was_meant(self):
        """Each cell is a number that no other column has, so a wrong column shows."""
        names = ["", *(heading for group in ALIKE for heading in group)]
        choices = [*product([None, *names], [False]), (None, True)]
        headers = [
            [*others[:1], "from", *others[1:2], "to", *others[2:]]
            for size in range(4)
            for others in combinations_with_replacement(names, size)
        ]
        for header, grade_name, (hole_name, is_one_hole) in product(headers, names, choices):
            text = f"{','.join(header)}\n{','.join(map(str, range(len(header))))}\n"
            case = (text, grade_name, hole_name, is_one_hole)
            if columns := columns_meant(header, grade_name, hole_name, is_one_hole):
                hole, *numbers = columns
                name = "" if hole is None else str(hole)
                self.assertEqual(clean(*case), ({name: [sample(2, *numbers)]}, []), case)
            else:
                with self.assertRaisesRegex(TableError, "^line 1: ", msg=case):
                    clean(*case)

    def test_headings_match_however_they_are_punctuated(self):
        holes, _ = clean("Hole ID,From (m),Depth-To,Au (ppm)\nA,0,1,2\nB,1,2,3\n", "au_ppm")
        self.assertEqual(holes, {"A": [sample(2, 0, 1, 2)], "B": [sample(3, 1, 2, 3)]})

    def test_each_name_for_a_column_is_known_in_any_position(self):
        for hole, top, bottom in product(HOLE_HEADINGS, FROM_HEADINGS, TO_HEADINGS):
            for columns in permutations([(hole, "A"), (top, "1"), (bottom, "2"), ("grade", "3")]):
                text = "".join(",".join(row) + "\n" for row in zip(*columns))
                self.assertEqual(clean(text), ({"A": [sample(2, 1, 2, 3)]}, []), text)

    def test_an_exact_heading_wins_for_the_default_grade_too(self):
        text = "hole,from,to,Grade,grade\nA,0,1,9,2\n"
        self.assertEqual(clean(text), ({"A": [sample(2, 0, 1, 2)]}, []))

    def test_other_columns_are_ignored(self):
        text = "sample_id,hole_type,from,to,total,grade,grade_2\nS1,RC,1,2,9,3,high\n"
        self.assertEqual(clean(text, is_one_hole=True), ({"": [sample(2, 1, 2, 3)]}, []))

    def test_another_column_is_ignored_however_long_its_cells_are(self):
        text = f"hole,from,to,grade,photo\nA,1,2,3,{'x' * 1_000_000}\n"
        self.assertEqual(clean(text), ({"A": [sample(2, 1, 2, 3)]}, []))

    def test_bad_headers_are_refused(self):
        self.assert_refused("\n", "line 1: the table is empty")
        self.assert_refused("from,to,au\n", "line 1: no column is named grade")
        for grades in ["grade,grade", "Grade,GRADE"]:
            self.assert_refused(f"from,to,{grades}", "line 1: more than one column is named grade")
        self.assertRaisesRegex(TableError, "more than one", clean, "hole,bhid,from,to,grade\n")


def as_grade_heading(heading):
    """Returns the letters, digits and signs that another heading needs to be the same assay."""
    return [
        char.lower()
        for before, char, after in zip(" " + heading, heading, heading[1:] + " ")
        if char not in " _()" and not (char == "-" and before.isalnum() and after.isalnum())
    ]


TWO_HOLES = {"A": [sample(2, 0, 1, 2)], "B": [sample(3, 1, 2, 3)]}


class Hyphens(CleaningTest):
    def test_the_grade_is_read_just_from_a_heading_with_the_same_minus_signs(self):
        pieces = ["", "Au", "é", "7", "-", "+", " ", "_", "(", ")"]
        names = ["au", "AU_7", "Au-7", "Au(-)", "Au - 7", "-au", "Au--7", "Au(+)", "7É", "É-7"]
        headings = {"".join(parts).strip() for parts in product(pieces, repeat=4)} - {""}
        for heading, name in product(headings, names):
            text = f"from,to,{heading}\n0,1,2\n"
            if as_grade_heading(heading) == as_grade_heading(name):
                self.assertEqual(clean(text, name), ({"": [sample(2, 0, 1, 2)]}, []), (text, name))
            else:
                with self.assertRaisesRegex(TableError, "no column is named", msg=(text, name)):
                    clean(text, name)

    def test_any_hyphen_is_ignored_in_the_headings_of_the_hole_and_the_depths(self):
        for name in [None, "hole_id", "-hole - id"]:
            text = "Hole (-) ID,From-,- To,grade\nA,0,1,2\nB,1,2,3\n"
            self.assertEqual(clean(text, hole_heading=name), (TWO_HOLES, []), name)


def tables_of_two_holes():
    """Yields a heading, and a table that has the names of TWO_HOLES under it."""
    marks = ["", " ", "_", ".", " #", "No", "ID", "\ufeff", "\u200b"]
    words = HOLE_HEADINGS + ["", "Borehole", "DDH", "Collar", "Sondaje"]
    for before, word, after, column in product(marks, words, marks, range(4)):
        heading = before + word + after
        rows = [["from", "to", "grade"], ["0", "1", "2"], ["1", "2", "3"]]
        for cells, name in zip(rows, [heading, "A", "B"]):
            cells.insert(column, name)
        yield heading, "".join(",".join(cells) + "\n" for cells in rows)


class HoleColumn(CleaningTest):
    def test_holes_are_kept_apart_or_refused_whatever_their_heading(self):
        for heading, text in tables_of_two_holes():
            try:
                self.assertEqual(clean(text), (TWO_HOLES, []), text)
            except TableError as error:
                self.assertNotIn(heading, HOLE_HEADINGS, text)
                self.assertRegex(str(error), "^line 1: .*--hole .*--one-hole", text)

    def test_holes_are_kept_apart_under_any_heading_that_is_named(self):
        for heading, text in tables_of_two_holes():
            # A byte-order mark is part of a heading, except at the start of the line.
            name = heading.lstrip("\ufeff") if text.startswith("\ufeff") else heading
            if name.strip():
                self.assertEqual(clean(text, hole_heading=name), (TWO_HOLES, []), text)

    def test_the_usual_hole_headings_are_ordinary_once_another_is_named(self):
        text = "hole,bhid,DDH,from,to,grade\n,X,A,0,1,2\n,X,B,1,2,3\n"
        self.assertEqual(clean(text, hole_heading="ddh"), (TWO_HOLES, []))


unittest.main()
