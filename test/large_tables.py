#!/usr/bin/env python3
"""Runs the built program on large tables, and recomputes what it prints with exact fractions."""

import random
from fractions import Fraction
from itertools import pairwise

from built_program import report_on, run_command, split_report

SAMPLE_COUNT = 100_000  # A kilometer of core, scanned every centimeter.
CUTOFF, MIN_LENGTH, MAX_WASTE, MAX_WASTE_RUN = "0.8", 5, 3, 2
LIMITS = [
    f"--cutoff={CUTOFF}",
    f"--min-length={MIN_LENGTH}",
    f"--max-waste={MAX_WASTE}",
    f"--max-waste-run={MAX_WASTE_RUN}",
]
PART_GRADE = 2


def numbers(cells):
    return [Fraction(cell) for cell in cells]


def scores(totals):
    """Returns the new method's score and the old one's."""
    return numbers(line.split()[-1] for line in totals[:2])


def read_report(totals, tables):
    """Returns both methods' scores and the rows of the new method's table."""
    return *scores(totals), [numbers(cells) for cells in (tables[0] if tables else [])]


def run(rows, *options):
    return read_report(*report_on(rows, *options))


def gains_in(differences):
    return numbers(cells[3] for cells in differences if cells[1] == "to")


def depth(centimeters):
    return f"{centimeters // 100}.{centimeters % 100:02}"


def even_rows(grade_at):
    return [(depth(at), depth(at + 1), grade_at(at)) for at in range(SAMPLE_COUNT)]


def veined_rows(generator, count):
    """Shuffled rows of uneven length, with rich zones and some missing core."""
    rows, top, is_rich = [], 0, False
    for _ in range(count):
        is_rich ^= generator.random() < 0.05
        top += 7 if generator.random() < 0.01 else 0
        bottom = top + generator.randint(30, 200)
        grade = generator.lognormvariate(0.3 if is_rich else -2, 1)
        rows.append((depth(top), depth(bottom), f"{grade:.3f}"))
        top = bottom
    generator.shuffle(rows)
    return rows


def by_top(rows):
    return {Fraction(top): (Fraction(bottom), Fraction(grade)) for top, bottom, grade in rows}


def check_stretches(stretches, samples, are_parts=False):
    """Checks stretches that were selected under LIMITS, or their parts at PART_GRADE."""
    cutoff, min_length = (PART_GRADE, 0) if are_parts else (Fraction(CUTOFF), MIN_LENGTH)

    reached = 0
    for top, bottom, length, grade, *waste_and_score in stretches:
        assert top >= reached, "stretches overlap"
        reached, metal, true_waste, waste_run = top, 0, 0, 0
        while reached < bottom:
            sample_bottom, sample_grade = samples[reached]  # This fails at missing core.
            sample_length = sample_bottom - reached
            metal += sample_length * sample_grade
            true_waste += sample_length if sample_grade < cutoff else 0
            waste_run = waste_run + sample_length if sample_grade < cutoff else 0
            assert waste_run <= MAX_WASTE_RUN
            reached = sample_bottom

        assert reached == bottom, "a sample is split"
        assert length == bottom - top >= min_length and true_waste <= MAX_WASTE
        assert cutoff <= grade <= metal / length < grade + Fraction(1, 1000)
        assert waste_and_score == ([] if are_parts else [true_waste, metal - cutoff * length])


def check_veined_hole():
    rows = veined_rows(random.Random(1), SAMPLE_COUNT)
    totals, tables = report_on(rows, *LIMITS)
    new_score, old_score, stretches = read_report(totals, tables)
    check_stretches(stretches, by_top(rows))
    assert len(stretches) > 1000
    assert new_score == sum(stretch[-1] for stretch in stretches) > old_score

    # The differences account for all of the gain, and their rows are checked like the others.
    _, differences = tables
    gains = gains_in(differences)
    assert len(gains) > 1000 and min(gains) >= 0 and sum(gains) == new_score - old_score
    new, old = (
        [numbers(cells[-6:]) for cells in differences if cells[-7] == method]
        for method in ["new", "old"]
    )
    check_stretches(old, by_top(rows))
    assert set(map(tuple, new)) <= set(map(tuple, stretches))
    assert sum(row[-1] for row in new) - sum(row[-1] for row in old) == sum(gains)


def check_capped_hole():
    rows = veined_rows(random.Random(3), SAMPLE_COUNT)
    samples = by_top(rows)
    uncapped, _ = report_on(rows, *LIMITS)

    for cap in [10, 100]:
        options = [*LIMITS, "--max-stretches", str(cap), "--including", str(PART_GRADE)]
        totals, (table, differences) = report_on(rows, *options)
        new_score, old_score = scores(totals)
        assert [int(line.split()[2]) for line in totals[:2]] == [cap, cap]
        assert totals[2] == uncapped[0].replace("New method", "Without --max-stretches")

        stretches, parts = [], []
        for cells in table:
            if cells[0] == "including":
                parts[-1].append(numbers(cells[1:]))
            else:
                stretches.append(numbers(cells))
                parts.append([])

        check_stretches(stretches, samples)
        assert len(stretches) == cap
        assert new_score == sum(stretch[-1] for stretch in stretches) > old_score
        for (top, bottom, *_), own in zip(stretches, parts):
            check_stretches(own, samples, are_parts=True)
            assert 0 < len(own) <= cap and top <= own[0][0] and own[-1][1] <= bottom

        gains = gains_in(differences)
        assert min(gains) < 0 and sum(gains) == new_score - old_score


def check_many_holes():
    """No hole or note is lost from a table of 2,000 holes, whose rows are shuffled together."""
    generator = random.Random(2)
    table = [
        (f"DH-{hole}", top, bottom, "LNR" if generator.random() < 0.1 else grade)
        for hole in range(2000)
        for top, bottom, grade in veined_rows(generator, 30)
    ]
    generator.shuffle(table)
    done = run_command("hole,from,to,grade", table, LIMITS)

    holes, notes, line_of = {}, {}, {}
    for line, (name, top, bottom, grade) in enumerate(table, start=2):
        rows = holes.setdefault(name, [])
        if grade == "LNR":
            notes[line] = "grade 'LNR' isn't an assay, so the row is left out"
        else:
            rows.append((top, bottom, grade))
            line_of[name, top] = line

    for name, rows in holes.items():
        for (_, end, _), (top, _, _) in pairwise(sorted(rows, key=lambda row: Fraction(row[0]))):
            if 0 < Fraction(top) - Fraction(end) <= Fraction("0.1"):
                gap = f"the gap from {end} to {top}"
                notes[line_of[name, top]] = f"{gap} above it counts as missing core"

    expected = [f"best-intervals: line {line}: {notes[line]}" for line in sorted(notes)]
    assert done.stderr.splitlines() == expected and done.stderr.count("the gap") > 100
    reports = [report.split("\n", 1) for report in done.stdout.split("Hole ")[1:]]
    assert [name for name, _ in reports] == list(holes)

    count = 0
    for name, text in reports:
        new_score, old_score, stretches = read_report(*split_report(text))
        check_stretches(stretches, by_top(holes[name]))
        assert new_score == sum(stretch[-1] for stretch in stretches) >= old_score
        count += len(stretches)
    assert count > 1000


def check_slow_shapes():
    """A method that tried every start for every end would take hours on these."""
    all_ore = even_rows(lambda _: "2")
    assert run(all_ore, "--cutoff", "1") == (1000, 1000, [[0, 1000, 1000, 2, 0, 1000]])
    assert run(all_ore, "--cutoff", "1", "--min-length", "2000") == (0, 0, [])

    striped = even_rows(lambda at: "0" if at % 2 else "3")
    new_score, _, stretches = run(striped, "--cutoff", "1")
    assert new_score == 1000 and len(stretches) == SAMPLE_COUNT // 2
    assert run(striped, "--cutoff", "1", "--min-length", "2000", "--max-waste", "50") == (0, 0, [])

    # One stretch's 50,000 rich samples have to be joined into ten parts.
    options = "--cutoff 1 --max-stretches 10 --including 3".split()
    report = run_command("from,to,grade", even_rows(lambda at: "2" if at % 2 else "5"), options)
    assert report.stdout.startswith("New method: 1 stretch, score 2500.00\n")
    assert report.stdout.count("including") == 10


check_veined_hole()
check_capped_hole()
check_many_holes()
check_slow_shapes()
