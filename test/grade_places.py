#!/usr/bin/env python3
"""Runs --grade-places on a hole of 100,000 samples, and recomputes its grades exactly."""

import random
from fractions import Fraction
from itertools import accumulate

from built_program import report_on

CUTOFF, PART_GRADE = "0.85", "2.125"
OPTIONS = ["--cutoff", CUTOFF, "--including", PART_GRADE, "--min-length", "5", "--max-waste", "3"]

# Each sample is a meter long, and its grade is in thousandths.
generator = random.Random(1)
grades = [int(1000 * generator.lognormvariate(-0.5, 1)) for _ in range(100_000)]
metal_above = [0, *accumulate(grades)]
rows = [
    (str(at), str(at + 1), f"{grade // 1000}.{grade % 1000:03}") for at, grade in enumerate(grades)
]


def rounded_down(top, bottom, cutoff, places):
    """Returns the grade in billionths, and how many places it takes to meet the cutoff."""
    true_grade = Fraction(metal_above[bottom] - metal_above[top], 1000 * (bottom - top))
    while int(true_grade * 10**places) < Fraction(cutoff) * 10**places:
        places += 1
    return int(true_grade * 10**places) * 10 ** (9 - places), places


def check_table(table, usual_table, places):
    assert len(table) == len(usual_table) > 1000
    for cells, usual in zip(table, usual_table):
        at, cutoff = (4, PART_GRADE) if cells[0] == "including" else (len(cells) - 3, CUTOFF)
        assert cells[:at] + cells[at + 1 :] == usual[:at] + usual[at + 1 :]

        top, bottom = (int(Fraction(cell)) for cell in cells[at - 3 : at - 1])
        grade, own_places = rounded_down(top, bottom, cutoff, places)
        assert Fraction(cells[at]) * 10**9 == grade
        assert len(cells[at].partition(".")[2]) == own_places


usual_totals, usual_tables = report_on(rows, *OPTIONS)
for places in [0, 9]:
    totals, tables = report_on(rows, *OPTIONS, "--grade-places", str(places))
    assert totals == usual_totals and len(tables) == 2
    for table, usual_table in zip(tables, usual_tables):
        check_table(table, usual_table, places)
