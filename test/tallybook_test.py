#!/usr/bin/env python3
"""Tests the Python module by itself."""

import sys
import tempfile
import unittest
from pathlib import Path
from unittest import mock

sys.dont_write_bytecode = True
sys.path.insert(0, str(Path(__file__).resolve().parent.parent / "legacy"))

import tallybook
from tallybook import TallyError


class Reading(unittest.TestCase):
    def test_marks_need_no_spaces(self):
        self.assertEqual(tallybook.parse_row("31,28X35 g?0"), [31, 28, "x", 35, "g", "?", 0])

    def test_anything_else_is_refused(self):
        for text in ["31.5", "-3", "tree", "\u0663"]:
            self.assertRaises(TallyError, tallybook.parse_row, text)

    def test_odd_rows_go_up_and_even_rows_come_down(self):
        self.assertEqual(tallybook.read_row(1, 3, "31 x ?"), [31, "x", None])
        self.assertEqual(tallybook.read_row(2, 3, "31 x ?"), [None, "x", 31])

    def test_only_position_counts(self):
        self.assertEqual(tallybook.read_row(1, 3, "31 35"), [31, 35, None])
        self.assertEqual(tallybook.read_row(2, 3, "31 35"), [None, 35, 31])
        self.assertEqual(tallybook.read_row(1, 1, "31 35"), [31])


class Storing(unittest.TestCase):
    def setUp(self):
        self.folder = self.enterContext(tempfile.TemporaryDirectory(dir="."))
        self.file = Path(self.folder, tallybook.FILE_NAME)
        tallybook.create(self.folder, [2, 2])
        tallybook.add_walk(self.folder, 2024, "31\n28 / 40")

    def test_a_later_line_wins_and_the_earlier_one_is_kept(self):
        tallybook.rewalk_row(self.folder, 2024, 2, "40 38")
        self.assertEqual(tallybook.load(self.folder).walks, {2024: ["31 28", "40 38"]})
        tallybook.add_walk(self.folder, 2024, "/x x", replace=True)
        self.assertEqual(tallybook.load(self.folder).walks, {2024: ["", "x x"]})
        self.assertEqual(
            self.file.read_text(), "rows 2 2\n2024: 31 28 / 40\n2024 row 2: 40 38\n2024: /x x\n"
        )

    def test_a_refusal_changes_nothing(self):
        before = self.file.read_text()
        for message, change, *arguments in [
            ("a book in that folder already", tallybook.create, [3]),
            ("a walk for 2024 already", tallybook.add_walk, 2024, "1/2"),
            ("expected 2 rows", tallybook.add_walk, 2025, "1/2/3"),
            ("isn't a size", tallybook.add_walk, 2025, "1/2.5"),
            ("no walk for 2025", tallybook.rewalk_row, 2025, 1, "1"),
            ("no row 0", tallybook.rewalk_row, 2024, 0, "1"),
            ("no row 3", tallybook.rewalk_row, 2024, 3, "1"),
            ("can't have a slash", tallybook.rewalk_row, 2024, 1, "1/2"),
        ]:
            self.assertRaisesRegex(TallyError, message, change, self.folder, *arguments)
            self.assertEqual(self.file.read_text(), before)

    def test_a_failed_save_leaves_the_old_book(self):
        with mock.patch("os.fsync", side_effect=OSError("the disk is full")):
            self.assertRaises(OSError, tallybook.add_walk, self.folder, 2025, "36 33/45 43")
        self.assertEqual(list(tallybook.load(self.folder).walks), [2024])

    def test_a_damaged_line_is_named(self):
        self.file.write_text("rows 2 2\r\n\r\n2024 31 28/40 38\r\n")
        self.assertRaisesRegex(TallyError, "line 3", tallybook.load, self.folder)


unittest.main()
