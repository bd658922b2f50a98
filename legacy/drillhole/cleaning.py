"""Turns a sample table, as a laboratory or a database exports it, into samples in depth order."""

import csv
import io
import re
import unicodedata
from decimal import Decimal
from functools import cache
from itertools import combinations, groupby, pairwise
from operator import attrgetter
from typing import NamedTuple

HOLE_HEADINGS = ("hole", "hole_id", "hole_name", "drillhole", "dhid", "bhid")
FROM_HEADINGS = ("from", "depth_from", "from_m")
TO_HEADINGS = ("to", "depth_to", "to_m")
NO_ASSAY_CODES = {"", "-", "na", "n/a", "nan", "null", "ns", "nr", "is", "lc", "lnr"}

# Decimal itself would also accept "Infinity", "1_0" and exponents of any size.
NUMBER = re.compile(r"[+-]?([0-9]+(\.[0-9]*)?|\.[0-9]+)([eE][+-]?[0-9]{1,3})?")

# By default, csv refuses a cell of over 128 KiB. This is the most that it takes on every system.
csv.field_size_limit(2**31 - 1)


class Sample(NamedTuple):
    """A piece of core that's kept, with the line and the grade of the assay that stands."""

    line: int
    top: Decimal
    bottom: Decimal
    grade: Decimal


class Note(NamedTuple):
    """Says how a row was changed, or why it was left out."""

    line: int
    message: str


class TableError(Exception):
    """The table has a mistake that cleaning could only guess at."""

    def __init__(self, line, message):
        super().__init__(f"line {line}: {message}")
        self.line = line
        self.message = message


class _Columns(NamedTuple):
    """The position of each column that's read, and how many the table has in all."""

    hole: int | None
    top: int
    bottom: int
    grade: int
    count: int


class _Assay(NamedTuple):
    grade: Decimal  # The least that it could be.
    sign: str  # "<" or ">" for a reading that's out of range, and otherwise "".
    written: str


class _Row(NamedTuple):
    """A row that has depths, before it's compared with the others in its hole."""

    line: int
    hole: str
    top: Decimal
    bottom: Decimal
    assay: _Assay | None


def clean(text, grade_heading="grade", hole_heading=None, is_one_hole=False):
    """Returns each hole's samples by the hole's name, and notes on the rows in the table's order.

    With no hole_heading, the usual ones are looked for. If the table has no hole column, its one
    hole is named "", and it may have other columns only if is_one_hole.
    """
    notes = []
    records = _records(text, notes)
    header_line, header = next(records, (1, None))
    if header is None:
        raise TableError(header_line, "the table is empty")

    columns = _columns(header_line, header, grade_heading, hole_heading, is_one_hole)
    holes = _by_hole(_rows(records, columns, notes))
    cleaned = {name: _in_depth_order(rows, notes) for name, rows in holes.items()}
    return cleaned, sorted(notes, key=lambda note: note.line)


def _records(text, notes):
    """Yields the cells of each row that isn't blank, with the line that it starts on."""
    # Each batch of rows that was appended may have brought a byte-order mark with it.
    source = (line.lstrip("\ufeff") for line in io.StringIO(text, newline=""))
    reader = csv.reader(source, skipinitialspace=True, strict=True)
    line = 1
    try:
        for row in reader:
            # It may be a remark of several lines, or two stray quotes with whole rows between them.
            if reader.line_num > line:
                lines = f"lines {line} to {reader.line_num}"
                notes.append(Note(line, f"a quoted cell joins {lines} into one row"))

            cells = [cell.strip() for cell in row]
            if any(cells):
                yield line, cells
            line = reader.line_num + 1
    except csv.Error as error:
        raise TableError(line, f"this isn't valid CSV: {error}") from error


def _heading_key(heading):
    """Makes "Hole ID" the same as "hole_id", and "From (m)" the same as "from_m"."""
    return re.sub(r"[\s_()-]", "", heading).lower()


def _grade_heading_key(heading):
    """Keeps any hyphen that isn't between letters or digits, since "Au(-)" isn't the assay "Au"."""
    return re.sub(r"[\s_()]|(?<=[^\W_])-(?=[^\W_])", "", heading).lower()


def _columns(line, header, grade_heading, hole_heading, is_one_hole):
    if hole_heading is None:
        hole_column = _column(line, header, HOLE_HEADINGS, is_required=False)
    else:
        hole_column = _named_column(line, header, hole_heading, _heading_key)

    columns = {
        "hole": hole_column,
        "from": _column(line, header, FROM_HEADINGS),
        "to": _column(line, header, TO_HEADINGS),
        "grade": _named_column(line, header, grade_heading, _grade_heading_key),
    }
    for first, second in combinations(columns, 2):
        if (at := columns[first]) == columns[second]:
            message = f"column {at + 1} ({header[at]!r}) can't be both {first} and {second}"
            raise TableError(line, message)

    # Any other column might name the holes, under a heading that isn't known here.
    has_others = any(at not in columns.values() for at in range(len(header)))
    if hole_column is None and has_others and not is_one_hole:
        raise TableError(
            line,
            "no column is named hole. Use --hole COLUMN to say which has the holes' names, "
            "or --one-hole if the table is one hole",
        )
    return _Columns(*columns.values(), count=len(header))


def _named_column(line, header, name, key):
    """Finds a column that the user named. An exact heading wins over looser matches."""
    if not name.strip():
        raise TableError(line, "a blank name matches no column")
    return header.index(name) if header.count(name) == 1 else _column(line, header, (name,), key)


def _column(line, header, names, key=_heading_key, is_required=True):
    keys = {key(name) for name in names}
    found = [at for at, heading in enumerate(header) if heading and key(heading) in keys]
    if len(found) > 1:
        raise TableError(line, f"more than one column is named {' or '.join(names)}")
    if not found and is_required:
        raise TableError(line, f"no column is named {' or '.join(names)}")
    return found[0] if found else None


def _rows(records, columns, notes):
    """Yields the rows that have depths, one by one, so that the earliest mistake is found first."""
    for line, cells in records:
        if len(cells) != columns.count:
            raise TableError(line, f"expected {columns.count} cells, but found {len(cells)}")

        if cells[columns.top] or cells[columns.bottom]:
            yield _row(line, cells, columns, notes)
        else:
            notes.append(Note(line, "no depths, so it's left out as a control sample"))


def _row(line, cells, columns, notes):
    hole = "" if columns.hole is None else cells[columns.hole]
    if columns.hole is not None and not hole:
        raise TableError(line, "the hole has no name")

    top, bottom, grade = cells[columns.top], cells[columns.bottom], cells[columns.grade]
    row = _Row(line, hole, _depth(line, top), _depth(line, bottom), _assay(line, grade, notes))
    if row.top >= row.bottom:
        raise TableError(line, f"from ({top}) has to be less than to ({bottom})")
    return row


def _number(cell):
    return Decimal(cell) if NUMBER.fullmatch(cell) else None


def _depth(line, cell):
    depth = _number(cell)
    if depth is None or depth < 0:
        raise TableError(line, f"{cell!r} isn't a depth")
    return depth


def _assay(line, cell, notes):
    """Returns what a grade's cell vouches for, or None if the sample wasn't assayed."""
    reading = _number(cell)
    if reading is not None and reading >= 0:
        return _Assay(reading, "", cell)

    # Databases write negative numbers, such as -99, as codes.
    if reading is not None or cell.lower() in NO_ASSAY_CODES:
        notes.append(Note(line, f"grade {cell!r} isn't an assay, so the row is left out"))
        return None

    sign, limit = cell[0], _number(cell[1:].strip())
    if sign not in "<>" or limit is None or limit < 0:
        raise TableError(line, f"{cell!r} isn't a grade")

    return _Assay(Decimal(0) if sign == "<" else limit, sign, cell)


def _by_hole(rows):
    """Returns each hole's rows by its name. No two names may be the same to a reader."""
    holes = {}
    for row in rows:
        alike = holes.setdefault(_name_key(row.hole), [])
        alike.append(row)
        first = alike[0]
        if row.hole != first.hole:
            names = f"hole {row.hole!r} differs from {first.hole!r} on line {first.line}"
            raise TableError(row.line, f"{names} only in case or by invisible characters")
    return {alike[0].hole: alike for alike in holes.values()}


@cache  # Every row of a hole asks for it.
def _name_key(name):
    """Makes names the same if they differ only in case or by invisible characters."""
    visible = "".join(char for char in name if unicodedata.category(char) != "Cf")

    # An invisible character may have kept a space from being stripped. Folding alone would keep a
    # dotless i apart from its capital.
    return visible.strip().upper().casefold()


_depths = attrgetter("top", "bottom")


def _in_depth_order(rows, notes):
    """Returns a sample for each piece of core that has an assay, from the top of the hole down."""
    ordered = sorted(rows, key=_depths)
    for above, below in pairwise(ordered):
        if below.top < above.bottom and _depths(below) != _depths(above):
            raise TableError(below.line, f"this sample overlaps the one on line {above.line}")

    samples = []
    for _, repeats in groupby((row for row in ordered if row.assay), key=_depths):
        row = _choose_row(list(repeats), notes)
        samples.append(Sample(row.line, row.top, row.bottom, row.assay.grade))
    return samples


def _choose_row(rows, notes):
    """Returns the one whose assay stands, of one core's assayed rows in the table's order."""
    # A > reading only says that the core was too rich to measure, so any other assay outranks it.
    for chosen in rows:
        if chosen.assay.sign != ">":
            break
    else:
        chosen = max(rows, key=lambda row: row.assay.grade)  # Of equal ones, this is the first.

    assay = chosen.assay
    if assay.sign:
        reason = f"grade {assay.written!r} is beyond the assay's range"
        notes.append(Note(chosen.line, f"{reason}, and counts as {assay.grade:f}"))

    for row in rows:
        if row is not chosen:
            which = f"grade {assay.written!r} stands, not {row.assay.written!r}"
            notes.append(Note(row.line, f"repeats line {chosen.line}, so it's left out: {which}"))
    return chosen
