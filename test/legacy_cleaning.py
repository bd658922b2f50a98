#!/usr/bin/env python3
"""Tests the old module's cleaning by itself."""

import re
import sys
import unicodedata
import unittest
from decimal import Decimal
from itertools import combinations, combinations_with_replacement, permutations, product
from pathlib import Path
from string import ascii_uppercase

sys.dont_write_bytecode = True
sys.path.insert(0, str(Path(__file__).resolve().parent.parent / "legacy"))

from drillhole.cleaning import Sample, TableError, clean

HEADER = "from,to,grade\n"

# These are copied from NOTES.md, and not imported, so that a change to the module's lists fails.
NO_ASSAY_CODES = ["", "-", "NA", "N/A", "NaN", "NULL", "NS", "NR", "IS", "LC", "LNR"]
HOLE_HEADINGS = ["hole", "hole_id", "hole_name", "drillhole", "dhid", "bhid"]
FROM_HEADINGS = ["from", "depth_from", "from_m"]
TO_HEADINGS = ["to", "depth_to", "to_m"]


def sample(line, top, bottom, grade, written=None):
    return Sample(line, Decimal(top), Decimal(bottom), Decimal(grade), written or str(grade))


TWO_HOLES = {"A": [sample(2, 0, 1, 2)], "B": [sample(3, 1, 2, 3)]}


def tables_of_two_holes():
    """Yields a heading, and a table that has the names of TWO_HOLES under it."""
    marks = ["", " ", "_", ".", " #", "No", "ID", "\ufeff", "\u200b"]
    words = HOLE_HEADINGS + ["", "Borehole", "DDH", "Collar", "Sondaje"]
    for before, word, after, column in product(marks, words, marks, range(4)):
        heading = before + word + after
        rows = [["from", "to", "grade"], ["0", "1", "2"], ["1", "2", "3"]]
        for cells, name in zip(rows, [heading, "A", "B"]):
            cells.insert(column, name)
        yield heading, "".join(",".join(cells) + "\n" for cells in rows)


ASSAYS = {"2": 2, "85.2": "85.2", "+.20e1": 2, "<20": 0}
ASSAYS |= {">9": 9, ">10": 10, "> 1e1": 10, ">100": 100}


def repeats_of_one_core():
    """Yields a table for each sequence of grades that has an assay, and its assays by line."""
    for size in range(1, 5):
        for cells in product([*ASSAYS, "NS", "-0.01"], repeat=size):
            if assays := {line: cell for line, cell in enumerate(cells, 2) if cell in ASSAYS}:
                yield HEADER + "".join(f"0,1,{cell}\n" for cell in cells), assays


# The headings in a group differ only in case and punctuation.
ALIKE = [["hole"], ["dhid"], ["from"], ["to"], ["Au", "au", "Au(-)"], ["DDH", "d_d_h"], ["-", "_"]]

# In a grade's heading, these hyphens are minus signs, and so these match only themselves.
WITH_MINUS = ["Au(-)", "-"]


def columns_meant(header, grade_name, hole_name, is_one_hole):
    """Returns where the hole, from, to and grade are, or None if the table has to be refused."""

    def among(headings):
        return [at for at, heading in enumerate(header) if heading and heading in headings]

    def named(name, apart=()):
        alike = [h for group in ALIKE if name in group for h in group]
        return among([name]) or among([h for h in alike if h not in apart and name not in apart])

    holes = among(HOLE_HEADINGS) if hole_name is None else named(hole_name)
    if not holes and hole_name is None and (is_one_hole or len(header) == 3):
        holes = [None]

    found = [holes, among(FROM_HEADINGS), among(TO_HEADINGS), named(grade_name, WITH_MINUS)]
    if any(len(columns) != 1 for columns in found):
        return None
    columns = [column for [column] in found]
    return columns if len(set(columns)) == 4 else None


def as_grade_heading(heading):
    """Returns the letters, digits and signs that another heading needs to be the same assay."""
    return [
        char.lower()
        for before, char, after in zip(" " + heading, heading, heading[1:] + " ")
        if char not in " _()" and not (char == "-" and before.isalnum() and after.isalnum())
    ]


# The names in a group differ only in case or by invisible characters.
SAME_HOLE = [
    ["DH1", "dh1", "DH\ufeff1", "d\u00adH1\u200b\u200e", "DH1 \u200b"],
    ["DH-1"],
    ["DH 1", "dh \u20601"],
    ["DH\uff11"],
    ["Straße", "STRASSE"],
    ["É1", "é1"],
    ["E1"],
]


def table_of_holes(names):
    return "hole,from,to,grade\n" + "".join(f"{name},0,1,2\n" for name in names)


def lines_named_in(notes):
    """A note is about its own line, and about any range of lines that it names."""
    lines = {note.line for note in notes}
    for note in notes:
        for first, last in re.findall(r"lines (\d+) to (\d+)", note.message):
            lines.update(range(int(first), int(last) + 1))
    return lines


class Cleaning(unittest.TestCase):
    def assert_cleans(self, rows, samples, noted_lines):
        holes, notes = clean(HEADER + rows)
        self.assertEqual(holes, {"": samples})
        self.assertEqual([note.line for note in notes], noted_lines)

    def assert_refused(self, text, message):
        with self.assertRaises(TableError) as caught:
            clean(text)
        self.assertEqual(str(caught.exception), message)

    def test_holes_keep_their_order_and_samples_are_sorted(self):
        text = "\ufeffHole_ID, From ,TO,Au,Cu\r\nB,10,11,2,9\r\n\r\nA,0,1, 5e-2 ,9\r\nB,9,10,1,9\r\n"
        holes, notes = clean(text, "AU")
        self.assertEqual(list(holes), ["B", "A"])
        self.assertEqual(holes["B"], [sample(5, 9, 10, 1), sample(2, 10, 11, 2)])
        self.assertEqual(holes["A"], [sample(4, 0, 1, "0.05", "5e-2")])
        self.assertEqual(notes, [])

    def test_headings_match_however_they_are_punctuated(self):
        holes, _ = clean("Hole ID,From (m),Depth-To,Au (ppm)\nA,0,1,2\nB,1,2,3\n", "au_ppm")
        self.assertEqual(holes, {"A": [sample(2, 0, 1, 2)], "B": [sample(3, 1, 2, 3)]})

    def test_each_name_for_a_column_is_known_in_any_position(self):
        for hole, top, bottom in product(HOLE_HEADINGS, FROM_HEADINGS, TO_HEADINGS):
            for columns in permutations([(hole, "A"), (top, "1"), (bottom, "2"), ("grade", "3")]):
                text = "".join(",".join(row) + "\n" for row in zip(*columns))
                self.assertEqual(clean(text), ({"A": [sample(2, 1, 2, 3)]}, []), text)

    def test_an_exact_heading_wins_for_the_default_grade_too(self):
        text = "hole,from,to,Grade,grade\nA,0,1,9,2\n"
        self.assertEqual(clean(text), ({"A": [sample(2, 0, 1, 2)]}, []))

    def test_each_value_comes_from_the_one_column_that_was_meant(self):
        """Each cell is a number that no other column has, so a wrong column shows."""
        names = ["", *(heading for group in ALIKE for heading in group)]
        choices = [*product([None, *names], [False]), (None, True)]
        headers = [
            [*others[:1], "from", *others[1:2], "to", *others[2:]]
            for size in range(4)
            for others in combinations_with_replacement(names, size)
        ]
        for header, grade_name, (hole_name, is_one_hole) in product(headers, names, choices):
            text = f"{','.join(header)}\n{','.join(map(str, range(len(header))))}\n"
            case = (text, grade_name, hole_name, is_one_hole)
            if columns := columns_meant(header, grade_name, hole_name, is_one_hole):
                hole, *numbers = columns
                name = "" if hole is None else str(hole)
                self.assertEqual(clean(*case), ({name: [sample(2, *numbers)]}, []), case)
            else:
                with self.assertRaisesRegex(TableError, "^line 1: ", msg=case):
                    clean(*case)

    def test_the_grade_is_read_just_from_a_heading_with_the_same_minus_signs(self):
        pieces = ["", "Au", "é", "7", "-", "+", " ", "_", "(", ")"]
        names = ["au", "AU_7", "Au-7", "Au(-)", "Au - 7", "-au", "Au--7", "Au(+)", "7É", "É-7"]
        headings = {"".join(parts).strip() for parts in product(pieces, repeat=4)} - {""}
        for heading, name in product(headings, names):
            text = f"from,to,{heading}\n0,1,2\n"
            if as_grade_heading(heading) == as_grade_heading(name):
                self.assertEqual(clean(text, name), ({"": [sample(2, 0, 1, 2)]}, []), (text, name))
            else:
                with self.assertRaisesRegex(TableError, "no column is named", msg=(text, name)):
                    clean(text, name)

    def test_any_hyphen_is_ignored_in_the_headings_of_the_hole_and_the_depths(self):
        for name in [None, "hole_id", "-hole - id"]:
            text = "Hole (-) ID,From-,- To,grade\nA,0,1,2\nB,1,2,3\n"
            self.assertEqual(clean(text, hole_heading=name), (TWO_HOLES, []), name)

    def test_other_columns_are_ignored(self):
        text = "sample_id,hole_type,from,to,total,grade,grade_2\nS1,RC,1,2,9,3,high\n"
        self.assertEqual(clean(text, is_one_hole=True), ({"": [sample(2, 1, 2, 3)]}, []))

    def test_another_column_is_ignored_however_long_its_cells_are(self):
        text = f"hole,from,to,grade,photo\nA,1,2,3,{'x' * 1_000_000}\n"
        self.assertEqual(clean(text), ({"A": [sample(2, 1, 2, 3)]}, []))

    def test_holes_are_kept_apart_or_refused_whatever_their_heading(self):
        for heading, text in tables_of_two_holes():
            try:
                self.assertEqual(clean(text), (TWO_HOLES, []), text)
            except TableError as error:
                self.assertNotIn(heading, HOLE_HEADINGS, text)
                self.assertRegex(str(error), "^line 1: .*--hole .*--one-hole", text)

    def test_holes_are_kept_apart_under_any_heading_that_is_named(self):
        for heading, text in tables_of_two_holes():
            # A byte-order mark is part of a heading, except at the start of the line.
            name = heading.lstrip("\ufeff") if text.startswith("\ufeff") else heading
            if name.strip():
                self.assertEqual(clean(text, hole_heading=name), (TWO_HOLES, []), text)

    def test_the_usual_hole_headings_are_ordinary_once_another_is_named(self):
        text = "hole,bhid,DDH,from,to,grade\n,X,A,0,1,2\n,X,B,1,2,3\n"
        self.assertEqual(clean(text, hole_heading="ddh"), (TWO_HOLES, []))

    def test_any_other_slip_in_a_name_makes_another_hole(self):
        names = ["DH-1", "dh-2", "DH1", "DH_1", "DH 1", "DH-01"]
        holes, notes = clean(table_of_holes(names))
        self.assertEqual(holes, {name: [sample(at, 0, 1, 2)] for at, name in enumerate(names, 2)})
        self.assertEqual(notes, [])

    def test_a_byte_order_mark_at_the_start_of_any_line_changes_nothing(self):
        rows = [
            ["hole", "from", "to", "grade"],
            ["A", "0", "1", "2"],
            [],
            [" A", "0", "1", "3"],
            ['"A"', '"1"', '"2"', '"4"'],
        ]
        choices = product(["", "\ufeff", "\ufeff\ufeff"], repeat=len(rows) + 1)
        for marks, first, ending in product(choices, range(4), ["\n", "\r\n", "\r"]):
            lines = [",".join(cells[first:] + cells[:first]) + ending for cells in rows] + [""]
            text = "".join(mark + line for mark, line in zip(marks, lines))
            self.assertEqual(clean(text), clean("".join(lines)), text)

    def test_no_change_of_case_or_format_character_makes_another_hole(self):
        for char in map(chr, range(sys.maxunicode + 1)):
            others = {char.upper(), char.lower(), char.title()} - {char}
            pairs = [(f"A{char}1", f"A{other}1") for other in others]
            if unicodedata.category(char) == "Cf":
                pairs += [("A1", name) for name in [f" {char}A1", f"A{char}1", f"A1{char}"]]
            for names in pairs:
                self.assertRaisesRegex(TableError, "only in case", clean, table_of_holes(names))

    def test_a_table_is_refused_just_if_it_names_a_hole_in_two_ways(self):
        """The message has the first two such names, and the first line of each."""
        group_of = {name: at for at, group in enumerate(SAME_HOLE) for name in group}
        kinds = ["0,1,2", "0,1,NS", ",,2"]
        for rows in product(product(group_of, kinds), repeat=3):
            text = "hole,from,to,grade\n" + "".join(f"{name},{rest}\n" for name, rest in rows)
            named = [(line, name) for line, (name, rest) in enumerate(rows, 2) if rest != ",,2"]
            messages = [
                f"line {line}: hole {name!r} differs from {other!r} on line {other_line} "
                "only in case or by invisible characters"
                for (other_line, other), (line, name) in combinations(named, 2)
                if name != other and group_of[name] == group_of[other]
            ]
            if messages:
                self.assert_refused(text, messages[0])
            else:
                self.assertEqual(set(clean(text)[0]), {name for _, name in named}, text)

    def test_a_hole_with_no_assays_is_kept_but_a_control_sample_names_no_hole(self):
        holes, _ = clean("hole,from,to,grade\nB,,,1\nC,,,1\n,,,1\nA,0,1,NS\nB,0,1,0\n")
        self.assertEqual(list(holes.items()), [("A", []), ("B", [sample(6, 0, 1, 0)])])

    def test_each_way_to_write_a_number_is_read_exactly(self):
        for text in ["0", "-0", "+2", "2.", ".5", "002.50", "25E-1", "1e+2", "0." + "3" * 40]:
            self.assert_cleans(f"0,1,{text}\n", [sample(2, 0, 1, text)], [])

    def test_blank_rows_are_skipped(self):
        self.assert_cleans("\n,,\n , \t,\n1 ,2 ,3 \n", [sample(5, 1, 2, 3)], [])

    def test_a_reading_out_of_range_counts_as_the_least_it_could_be(self):
        samples = [sample(2, 0, 1, 0, "<5"), sample(3, 1, 2, 10, "> 10")]
        self.assert_cleans("0,1,<5\n1,2,> 10\n", samples, [2, 3])

    def test_a_row_with_no_assay_leaves_a_gap(self):
        for code in NO_ASSAY_CODES + ["-99", "-0.01"]:
            for written in [code, code.lower(), code.upper()]:
                self.assert_cleans(f"0,1,{written}\n1,2,3\n", [sample(3, 1, 2, 3)], [2])

    def test_no_other_short_word_means_no_assay(self):
        for size in [1, 2, 3]:
            for letters in product(ascii_uppercase + "/-?*", repeat=size):
                if (word := "".join(letters)) not in map(str.upper, NO_ASSAY_CODES):
                    self.assert_refused(f"{HEADER}0,1,{word}", f"line 2: '{word}' isn't a grade")

    def test_a_control_sample_is_left_out(self):
        self.assert_cleans(",,4.5\n1,2,3\n", [sample(3, 1, 2, 3)], [2])

    def test_the_first_measured_assay_of_a_repeated_sample_stands(self):
        self.assert_cleans("0,1,IS\n0,1,2\n0.0,1.00,9\n", [sample(3, 0, 1, 2)], [2, 4])

    def test_a_reading_above_the_range_stands_only_if_no_assay_says_more(self):
        for text, assays in repeats_of_one_core():
            [kept] = clean(text)[0][""]
            self.assertEqual(kept.grade, Decimal(ASSAYS[assays[kept.line]]), text)
            for line, cell in assays.items():
                if assays[kept.line].startswith(">"):
                    self.assertTrue(cell.startswith(">"), text)
                    self.assertLessEqual((ASSAYS[cell], -line), (kept.grade, -kept.line), text)
                elif line < kept.line:
                    self.assertTrue(cell.startswith(">"), text)

    def test_an_assay_that_is_left_out_has_one_note_with_both_grades_as_written(self):
        for text, assays in repeats_of_one_core():
            holes, notes = clean(text)
            [kept] = holes[""]
            for line, cell in assays.items():
                if line != kept.line:
                    grades = f"grade '{assays[kept.line]}' stands, not '{cell}'"
                    expected = [f"repeats line {kept.line}, so it's left out: {grades}"]
                elif cell[0] in "<>":
                    reason = f"grade '{cell}' is beyond the assay's range"
                    expected = [f"{reason}, and counts as {ASSAYS[cell]}"]
                else:
                    expected = []
                self.assertEqual([n.message for n in notes if n.line == line], expected, text)

    def test_every_row_is_kept_as_written_or_has_a_note(self):
        choices = list(product([("0", "1"), ("1", "2"), ("", "")], ["2", "3", "<1", ">4", "NS"]))
        for rows in product(choices, repeat=3):
            holes, notes = clean(HEADER + "".join(f"{a},{b},{grade}\n" for (a, b), grade in rows))
            for line, (depths, grade) in enumerate(rows, start=2):
                if all(note.line != line for note in notes):
                    self.assertIn(sample(line, *depths, grade), holes[""])

    def test_no_remark_can_drop_or_change_a_row_without_a_word(self):
        """Each line is a row to whoever typed it, whatever CSV makes of the quotes in it."""
        header = ["hole", "from", "to", "grade"]
        rows = [["A", "0", "1", "2"], ["B", "1", "2", "3"], ["A", "2", "3", "4"]]
        harmless = ["", '""', '"a,b"', '6"']
        choices = product(harmless + ['"', ' "', '"6', '"""'], repeat=4)
        for remarks, column, ending in product(choices, [0, 1, 3, 4], ["\n", "\r\n", "\r"]):
            text = "".join(
                ",".join([*cells[:column], remark, *cells[column:]]) + ending
                for cells, remark in zip([header, *rows], remarks)
            )
            is_harmless = all(remark in harmless for remark in remarks)
            try:
                holes, notes = clean(text)
            except TableError:
                self.assertFalse(is_harmless, text)
                continue

            self.assertFalse(is_harmless and notes, text)
            for line, (name, *numbers) in enumerate(rows, start=2):
                if line not in lines_named_in(notes):
                    self.assertIn(sample(line, *numbers), holes.get(name, []), text)

    def test_a_row_is_numbered_by_the_line_it_starts_on(self):
        text = 'from,to,grade,remark\n0,1,2,"two\nlines"\n1,2,3,\n'
        holes, _ = clean(text, is_one_hole=True)
        self.assertEqual([sample.line for sample in holes[""]], [2, 4])

    def test_overlaps_are_refused_even_with_lost_core(self):
        for rows in ["0,2,1\n1,3,1\n", "0,2,1\n0.5,1,LC\n"]:
            self.assert_refused(HEADER + rows, "line 3: this sample overlaps the one on line 2")

    def test_two_rows_are_refused_just_if_they_share_some_core_but_not_all(self):
        pieces = list(combinations(range(4), 2))
        for (a, b), (c, d), grade in product(pieces, pieces, ["1", "NS"]):
            text = f"{HEADER}{a},{b},1\n{c},{d},{grade}\n"
            if max(a, c) < min(b, d) and (a, b) != (c, d):
                self.assertRaisesRegex(TableError, "overlaps", clean, text)
            else:
                self.assertIn(sample(2, a, b, 1), clean(text)[0][""])

    def test_bad_rows_are_refused(self):
        for row, message in [
            ("1,1,2", "from (1) has to be less than to (1)"),
            ("2,1,NS", "from (2) has to be less than to (1)"),
            (",1,2", "'' isn't a depth"),
            ("0,1,1_0", "'1_0' isn't a grade"),
            ("0,1,=5", "'=5' isn't a grade"),
            ("0,1", "expected 3 cells, but found 2"),
            ("-1,1,2", "'-1' isn't a depth"),
            ("0,,2", "'' isn't a depth"),
            ("0,Infinity,2", "'Infinity' isn't a depth"),
            ("0,1,1.2.3", "'1.2.3' isn't a grade"),
            ("0,1,<", "'<' isn't a grade"),
            ("0,1,>-1", "'>-1' isn't a grade"),
            ("0,1,2,5", "expected 3 cells, but found 4"),
            ('0,1,"2', "this isn't valid CSV: unexpected end of data"),
        ]:
            self.assert_refused(HEADER + row, f"line 2: {message}")
        self.assert_refused("hole,from,to,grade\n,0,1,2", "line 2: the hole has no name")

    def test_bad_headers_are_refused(self):
        self.assert_refused("\n", "line 1: the table is empty")
        self.assert_refused("from,to,au\n", "line 1: no column is named grade")
        for grades in ["grade,grade", "Grade,GRADE"]:
            self.assert_refused(f"from,to,{grades}", "line 1: more than one column is named grade")
        self.assertRaisesRegex(TableError, "more than one", clean, "hole,bhid,from,to,grade\n")


unittest.main()
