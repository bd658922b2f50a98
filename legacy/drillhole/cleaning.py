"""Turns a sample table, as a laboratory or a database exports it, into samples in depth order."""

import csv
import io
import re
import unicodedata
from decimal import Decimal
from itertools import combinations, groupby, pairwise
from typing import NamedTuple

HOLE_HEADINGS = ("hole", "hole_id", "hole_name", "drillhole", "dhid", "bhid")
FROM_HEADINGS = ("from", "depth_from", "from_m")
TO_HEADINGS = ("to", "depth_to", "to_m")
NO_ASSAY_CODES = {"", "-", "na", "n/a", "nan", "null", "ns", "nr", "is", "lc", "lnr"}

# Decimal itself would also accept "Infinity", "1_0" and exponents of any size.
NUMBER = re.compile(r"[+-]?([0-9]+(\.[0-9]*)?|\.[0-9]+)([eE][+-]?[0-9]{1,3})?")

# By default, csv refuses a cell of over 128 KiB. This is the most that it takes on every system.
csv.field_size_limit(2**31 - 1)


class Sample(NamedTuple):
    line: int
    top: Decimal
    bottom: Decimal
    grade: Decimal | None  # Only none while the table is being cleaned.
    written: str = ""  # The grade's cell.


class Note(NamedTuple):
    """Says how a row was changed, or why it was left out."""

    line: int
    message: str


class TableError(Exception):
    """The table has a mistake that cleaning could only guess at."""

    def __init__(self, line, message):
        super().__init__(f"line {line}: {message}")
        self.line = line
        self.message = message


def clean(text, grade_heading="grade", hole_heading=None, is_one_hole=False):
    """Returns each hole's samples by the hole's name, and notes on the rows in the table's order.

    With no hole_heading, the usual ones are looked for. If the table has no hole column, its one
    hole is named "", and it may have other columns only if is_one_hole.
    """
    holes, notes, first_names = {}, [], {}
    rows = _rows(text, notes)
    header_line, header = next(rows, (1, None))
    if header is None:
        raise TableError(header_line, "the table is empty")

    hole_column, *columns = _columns(header_line, header, grade_heading, hole_heading)

    # Any other column might name the holes, under a heading that isn't known here.
    if hole_column is None and len(header) > len(columns) and not is_one_hole:
        raise TableError(
            header_line,
            "no column is named hole. Use --hole COLUMN to say which has the holes' names, "
            "or --one-hole if the table is one hole",
        )

    for line, cells in rows:
        if len(cells) != len(header):
            raise TableError(line, f"expected {len(header)} cells, but found {len(cells)}")

        top, bottom, grade = (cells[column] for column in columns)
        if not top and not bottom:
            notes.append(Note(line, "no depths, so it's left out as a control sample"))
            continue

        name = "" if hole_column is None else cells[hole_column]
        if hole_column is not None and not name:
            raise TableError(line, "the hole has no name")

        depths = _depth(line, top), _depth(line, bottom)
        sample = Sample(line, *depths, _grade(line, grade, notes), grade)
        if sample.top >= sample.bottom:
            raise TableError(line, f"from ({top}) has to be less than to ({bottom})")
        if name not in holes:
            _check_new_name(line, name, first_names)
        holes.setdefault(name, []).append(sample)

    cleaned = {name: _in_depth_order(samples, notes) for name, samples in holes.items()}
    return cleaned, sorted(notes, key=lambda note: note.line)


def _rows(text, notes):
    """Yields each row that isn't blank, with the line that it starts on."""
    # Each batch of rows that was appended may have brought a byte-order mark with it.
    source = (line.lstrip("\ufeff") for line in io.StringIO(text, newline=""))
    reader = csv.reader(source, skipinitialspace=True, strict=True)
    line = 1
    try:
        for row in reader:
            # It may be a remark of several lines, or two stray quotes with whole rows between them.
            if reader.line_num > line:
                lines = f"lines {line} to {reader.line_num}"
                notes.append(Note(line, f"a quoted cell joins {lines} into one row"))

            cells = [cell.strip() for cell in row]
            if any(cells):
                yield line, cells
            line = reader.line_num + 1
    except csv.Error as error:
        raise TableError(line, f"this isn't valid CSV: {error}") from error


def _check_new_name(line, name, first_names):
    """Refuses a name that a reader would take for an earlier hole's, and adds it to first_names."""
    visible = "".join(char for char in name if unicodedata.category(char) != "Cf")

    # An invisible character may have kept a space from being stripped. Folding alone would keep a
    # dotless i apart from its capital.
    key = visible.strip().upper().casefold()
    other_line, other = first_names.setdefault(key, (line, name))
    if other != name:
        names = f"hole {name!r} differs from {other!r} on line {other_line}"
        raise TableError(line, f"{names} only in case or by invisible characters")


def _heading_key(heading):
    """Makes "Hole ID" the same as "hole_id", and "From (m)" the same as "from_m"."""
    return re.sub(r"[\s_()-]", "", heading).lower()


def _grade_heading_key(heading):
    """Keeps any hyphen that isn't between letters or digits, since "Au(-)" isn't the assay "Au"."""
    return re.sub(r"[\s_()]|(?<=[^\W_])-(?=[^\W_])", "", heading).lower()


def _columns(line, header, grade_heading, hole_heading):
    """Returns the positions of the hole, from, to and grade. The hole's may be None."""
    if hole_heading is None:
        hole_column = _column(line, header, HOLE_HEADINGS, is_required=False)
    else:
        hole_column = _named_column(line, header, hole_heading, _heading_key)

    columns = {
        "hole": hole_column,
        "from": _column(line, header, FROM_HEADINGS),
        "to": _column(line, header, TO_HEADINGS),
        "grade": _named_column(line, header, grade_heading, _grade_heading_key),
    }
    for first, second in combinations(columns, 2):
        if (at := columns[first]) == columns[second]:
            message = f"column {at + 1} ({header[at]!r}) can't be both {first} and {second}"
            raise TableError(line, message)
    return list(columns.values())


def _named_column(line, header, name, key):
    """Finds a column that the user named. An exact heading wins over looser matches."""
    if not name.strip():
        raise TableError(line, "a blank name matches no column")
    return header.index(name) if header.count(name) == 1 else _column(line, header, (name,), key)


def _column(line, header, names, key=_heading_key, is_required=True):
    keys = {key(name) for name in names}
    found = [at for at, heading in enumerate(header) if heading and key(heading) in keys]
    if len(found) > 1:
        raise TableError(line, f"more than one column is named {' or '.join(names)}")
    if not found and is_required:
        raise TableError(line, f"no column is named {' or '.join(names)}")
    return found[0] if found else None


def _number(cell):
    return Decimal(cell) if NUMBER.fullmatch(cell) else None


def _depth(line, cell):
    depth = _number(cell)
    if depth is None or depth < 0:
        raise TableError(line, f"{cell!r} isn't a depth")
    return depth


def _grade(line, cell, notes):
    """Returns the grade that the cell vouches for, or None if the sample wasn't assayed."""
    reading = _number(cell)
    if reading is not None and reading >= 0:
        return reading

    # Databases write negative numbers, such as -99, as codes.
    if reading is not None or cell.lower() in NO_ASSAY_CODES:
        notes.append(Note(line, f"grade {cell!r} isn't an assay, so the row is left out"))
        return None

    sign, limit = cell[0], _number(cell[1:].strip())
    if sign not in "<>" or limit is None or limit < 0:
        raise TableError(line, f"{cell!r} isn't a grade")

    return Decimal(0) if sign == "<" else limit


def _depths(sample):
    return sample.top, sample.bottom


def _in_depth_order(samples, notes):
    """Returns the assay that stands for each piece of core, from the top of the hole down."""
    ordered = sorted(samples, key=_depths)
    for above, below in pairwise(ordered):
        if below.top < above.bottom and _depths(below) != _depths(above):
            raise TableError(below.line, f"this sample overlaps the one on line {above.line}")

    kept = []
    for _, repeats in groupby(ordered, key=_depths):
        if assays := [sample for sample in repeats if sample.grade is not None]:
            kept.append(_choose_assay(assays, notes))
    return kept


def _choose_assay(assays, notes):
    """Returns the one that stands of a core's assays, which are in the table's order."""
    # A > reading only says that the core was too rich to measure, so any other assay outranks it.
    for chosen in assays:
        if not chosen.written.startswith(">"):
            break
    else:
        chosen = max(assays, key=lambda assay: assay.grade)  # Of equal ones, this is the first.

    for assay in assays:
        if assay is not chosen:
            which = f"grade {chosen.written!r} stands, not {assay.written!r}"
            notes.append(Note(assay.line, f"repeats line {chosen.line}, so it's left out: {which}"))
        elif assay.written[0] in "<>":
            reason = f"grade {assay.written!r} is beyond the assay's range"
            notes.append(Note(assay.line, f"{reason}, and counts as {assay.grade:f}"))
    return chosen
