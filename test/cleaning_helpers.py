"""What the tests of the old module's cleaning share."""

import sys
import unittest
from decimal import Decimal
from pathlib import Path

sys.dont_write_bytecode = True
sys.path.insert(0, str(Path(__file__).resolve().parent.parent / "legacy"))

from drillhole.cleaning import Sample, TableError, clean

HEADER = "from,to,grade\n"


def sample(line, top, bottom, grade):
    return Sample(line, Decimal(top), Decimal(bottom), Decimal(grade))


class CleaningTest(unittest.TestCase):
    def assert_cleans(self, rows, samples, noted_lines):
        holes, notes = clean(HEADER + rows)
        self.assertEqual(holes, {"": samples})
        self.assertEqual([note.line for note in notes], noted_lines)

    def assert_refused(self, text, message):
        with self.assertRaises(TableError) as caught:
            clean(text)
        self.assertEqual(str(caught.exception), message)
