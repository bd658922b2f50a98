#!/usr/bin/env python3
"""Tests how the old module's cleaning reads each row, and notes those that it doesn't keep."""

import re
import unittest
from itertools import product
from string import ascii_uppercase

from cleaning_helpers import HEADER, CleaningTest, TableError, clean, sample


class Rows(CleaningTest):
    def test_blank_rows_are_skipped(self):
        self.assert_cleans("\n,,\n , \t,\n1 ,2 ,3 \n", [sample(5, 1, 2, 3)], [])

    def test_a_control_sample_is_left_out(self):
        self.assert_cleans(",,4.5\n1,2,3\n", [sample(3, 1, 2, 3)], [2])

    def test_every_row_is_kept_as_written_or_has_a_note(self):
        choices = list(product([("0", "1"), ("1", "2"), ("", "")], ["2", "3", "<1", ">4", "NS"]))
        for rows in product(choices, repeat=3):
            holes, notes = clean(HEADER + "".join(f"{a},{b},{grade}\n" for (a, b), grade in rows))
            for line, (depths, grade) in enumerate(rows, start=2):
                if all(note.line != line for note in notes):
                    self.assertIn(sample(line, *depths, grade), holes[""])

    def test_bad_rows_are_refused(self):
        for row, message in [
            ("1,1,2", "from (1) has to be less than to (1)"),
            ("2,1,NS", "from (2) has to be less than to (1)"),
            (",1,2", "'' isn't a depth"),
            ("0,1,1_0", "'1_0' isn't a grade"),
            ("0,1,=5", "'=5' isn't a grade"),
            ("0,1", "expected 3 cells, but found 2"),
            ("-1,1,2", "'-1' isn't a depth"),
            ("0,,2", "'' isn't a depth"),
            ("0,Infinity,2", "'Infinity' isn't a depth"),
            ("0,1,1.2.3", "'1.2.3' isn't a grade"),
            ("0,1,<", "'<' isn't a grade"),
            ("0,1,>-1", "'>-1' isn't a grade"),
            ("0,1,2,5", "expected 3 cells, but found 4"),
            ('0,1,"2', "this isn't valid CSV: unexpected end of data"),
        ]:
            self.assert_refused(HEADER + row, f"line 2: {message}")
        self.assert_refused("hole,from,to,grade\n,0,1,2", "line 2: the hole has no name")


# This is copied from NOTES.md, and not imported, so that a change to the module's list fails.
NO_ASSAY_CODES = ["", "-", "NA", "N/A", "NaN", "NULL", "NS", "NR", "IS", "LC", "LNR"]


class Grades(CleaningTest):
    def test_each_way_to_write_a_number_is_read_exactly(self):
        for text in ["0", "-0", "+2", "2.", ".5", "002.50", "25E-1", "1e+2", "0." + "3" * 40]:
            self.assert_cleans(f"0,1,{text}\n", [sample(2, 0, 1, text)], [])

    def test_a_reading_out_of_range_counts_as_the_least_it_could_be(self):
        samples = [sample(2, 0, 1, 0), sample(3, 1, 2, 10)]
        self.assert_cleans("0,1,<5\n1,2,> 10\n", samples, [2, 3])

    def test_a_row_with_no_assay_leaves_a_gap(self):
        for code in NO_ASSAY_CODES + ["-99", "-0.01"]:
            for written in [code, code.lower(), code.upper()]:
                self.assert_cleans(f"0,1,{written}\n1,2,3\n", [sample(3, 1, 2, 3)], [2])

    def test_no_other_short_word_means_no_assay(self):
        for size in [1, 2, 3]:
            for letters in product(ascii_uppercase + "/-?*", repeat=size):
                if (word := "".join(letters)) not in map(str.upper, NO_ASSAY_CODES):
                    self.assert_refused(f"{HEADER}0,1,{word}", f"line 2: '{word}' isn't a grade")


def lines_named_in(notes):
    """A note is about its own line, and about any range of lines that it names."""
    lines = {note.line for note in notes}
    for note in notes:
        for first, last in re.findall(r"lines (\d+) to (\d+)", note.message):
            lines.update(range(int(first), int(last) + 1))
    return lines


class Quotes(CleaningTest):
    def test_no_remark_can_drop_or_change_a_row_without_a_word(self):
        """Each line is a row to whoever typed it, whatever CSV makes of the quotes in it."""
        header = ["hole", "from", "to", "grade"]
        rows = [["A", "0", "1", "2"], ["B", "1", "2", "3"], ["A", "2", "3", "4"]]
        harmless = ["", '""', '"a,b"', '6"']
        choices = product(harmless + ['"', ' "', '"6', '"""'], repeat=4)
        for remarks, column, ending in product(choices, [0, 1, 3, 4], ["\n", "\r\n", "\r"]):
            text = "".join(
                ",".join([*cells[:column], remark, *cells[column:]]) + ending
                for cells, remark in zip([header, *rows], remarks)
            )
            is_harmless = all(remark in harmless for remark in remarks)
            try:
                holes, notes = clean(text)
            except TableError:
                self.assertFalse(is_harmless, text)
                continue

            self.assertFalse(is_harmless and notes, text)
            for line, (name, *numbers) in enumerate(rows, start=2):
                if line not in lines_named_in(notes):
                    self.assertIn(sample(line, *numbers), holes.get(name, []), text)

    def test_a_row_is_numbered_by_the_line_it_starts_on(self):
        text = 'from,to,grade,remark\n0,1,2,"two\nlines"\n1,2,3,\n'
        holes, _ = clean(text, is_one_hole=True)
        self.assertEqual([sample.line for sample in holes[""]], [2, 4])


unittest.main()
