"""The Python side of old_module.stet. It only converts values, and decides nothing."""

import gc
from contextlib import contextmanager

from drillhole import cleaning, growing
from stet import BadTable, CleanedHole, CleanedTable, Note, Row, Stretch


@contextmanager
def _collector_paused():
    """Cleaning makes no cycles, and searching a large table's rows for them takes a long time."""
    gc.disable()
    try:
        yield
    finally:
        gc.enable()


@_collector_paused()
def clean(table, layout):
    try:
        holes, notes = cleaning.clean(table, **layout._asdict())
    except cleaning.TableError as error:
        raise BadTable(error.line, error.message) from error

    return CleanedTable(
        [CleanedHole(name, [_row(sample) for sample in samples]) for name, samples in holes.items()],
        [Note(note.line, note.message) for note in notes],
    )


def _row(sample):
    return Row(sample.line, f"{sample.top:f}", f"{sample.bottom:f}", f"{sample.grade:f}")


def grow(samples, limits):
    old_samples = [growing.Sample(top, bottom, grade) for top, bottom, grade in samples]
    old_limits = growing.Limits(**limits._asdict())
    return [Stretch(start, end) for start, end in growing.grow(old_samples, old_limits)]
