#!/usr/bin/env python3
"""Tests the Python module by itself."""

import itertools
import os
import sys
import tempfile
import time
import unittest
from concurrent.futures import ThreadPoolExecutor
from pathlib import Path
from unittest import mock

sys.dont_write_bytecode = True
sys.path.insert(0, str(Path(__file__).resolve().parent.parent / "legacy"))

import tallybook
from tallybook import TallyError


class Reading(unittest.TestCase):
    def test_marks_need_no_spaces(self):
        self.assertEqual(tallybook.parse_row("31,28X35 g?0"), [31, 28, "x", 35, "g", "?", 0])

    def test_anything_but_a_size_or_a_mark_is_refused(self):
        for text in ["31.5", "-3", "tree", "\u0663"]:
            self.assertRaises(TallyError, tallybook.parse_row, text)

    def test_odd_rows_go_up_and_even_rows_come_down(self):
        self.assertEqual(tallybook.read_row(1, 3, "31 x ?"), [31, "x", None])
        self.assertEqual(tallybook.read_row(2, 3, "31 x ?"), [None, "x", 31])

    def test_only_position_counts(self):
        self.assertEqual(tallybook.read_row(1, 3, "31 35"), [31, 35, None])
        self.assertEqual(tallybook.read_row(2, 3, "31 35"), [None, 35, 31])
        self.assertEqual(tallybook.read_row(1, 1, "31 35"), [31])

    def test_pairs_come_in_any_order_with_any_separator(self):
        self.assertEqual(
            tallybook.parse_pairs(" 7=X,3=038\r\n010=?\t1=g, 2=0", 10),
            [(7, "x"), (3, 38), (10, "?"), (1, "g"), (2, 0)],
        )
        zeros = "0" * 5000
        self.assertEqual(tallybook.parse_pairs(f"{zeros}1={zeros}{2**63 - 1}", 1), [(1, 2**63 - 1)])

    def test_a_bad_pair_is_quoted(self):
        malformed = ["3", "3=", "=38", "x=3", "3=38x", "3=xx", "3=x4=g", "3==38", "3=38.5", "3=-1"]
        odd = ["-3=38", "3=38/4=40", "\u0663=38", "3=\u0663", "3=38\u00a04=40", "3='", "3=\\"]
        outside = ["0=38", "00=38", "5=38", "9" * 5000 + "=38"]
        too_large = [f"3={2**63}", "3=" + "9" * 5000]
        for pair in malformed + odd + outside + too_large + ["2=50", "2=x", "02=51"]:
            with self.subTest(pair=pair[:20]), self.assertRaises(TallyError) as refusal:
                tallybook.parse_pairs(f"2=50 {pair} 1=20", 4)
            self.assertIn(f"'{pair}'", str(refusal.exception))


class Storing(unittest.TestCase):
    def setUp(self):
        self.folder = self.enterContext(tempfile.TemporaryDirectory(dir="."))
        self.file = Path(self.folder, tallybook.FILE_NAME)
        tallybook.create(self.folder, [2, 2])
        tallybook.add_walk(self.folder, 2024, "31\n28 / 40")

    def test_a_later_line_wins_and_the_earlier_one_is_kept(self):
        tallybook.rewalk_row(self.folder, 2024, 2, "40 38")
        self.assertEqual(tallybook.load(self.folder).walks, {2024: ["31 28", "40 38"]})
        tallybook.add_walk(self.folder, 2024, "/x x", replace=True)
        self.assertEqual(tallybook.load(self.folder).walks, {2024: ["", "x x"]})
        self.assertEqual(
            self.file.read_text(), "rows 2 2\n2024: 31 28 / 40\n2024 row 2: 40 38\n2024: /x x\n"
        )

    def test_checks_are_kept_in_order_until_their_row_is_walked_again(self):
        tallybook.add_walk(self.folder, 2025, "36 33/45")
        tallybook.check_trees(self.folder, 2024, 1, "2=29\n1=x")
        tallybook.check_trees(self.folder, 2024, 1, "2=30")
        tallybook.check_trees(self.folder, 2024, 2, "1=38")
        tallybook.check_trees(self.folder, 2025, 2, "1=43")
        first, later = [(2, 29), (1, "x"), (2, 30)], [[], [(1, 43)]]
        self.assertEqual(tallybook.load(self.folder).checks, {2024: [first, [(1, 38)]], 2025: later})

        tallybook.rewalk_row(self.folder, 2024, 2, "40 38")
        self.assertEqual(tallybook.load(self.folder).checks, {2024: [first, []], 2025: later})
        tallybook.add_walk(self.folder, 2024, "/", replace=True)
        self.assertEqual(tallybook.load(self.folder).checks, {2024: [[], []], 2025: later})
        self.assertIn("\n2024 row 1 check: 2=29 1=x\n", self.file.read_text())

    def test_a_refusal_changes_nothing(self):
        before = self.file.read_text()
        for message, change, *arguments in [
            ("a book in that folder already", tallybook.create, [3]),
            ("a walk for 2024 already", tallybook.add_walk, 2024, "1/2"),
            ("expected 2 rows", tallybook.add_walk, 2025, "1/2/3"),
            ("isn't a size", tallybook.add_walk, 2025, "1/2.5"),
            ("no walk for 2025", tallybook.rewalk_row, 2025, 1, "1"),
            ("no row 0", tallybook.rewalk_row, 2024, 0, "1"),
            ("no row 3", tallybook.rewalk_row, 2024, 3, "1"),
            ("can't have a slash", tallybook.rewalk_row, 2024, 1, "1/2"),
            ("no walk for 2025", tallybook.check_trees, 2025, 1, "1=30"),
            ("no row -1", tallybook.check_trees, 2024, -1, "1=30"),
            ("no row 0", tallybook.check_trees, 2024, 0, "1=30"),
            ("no row 3", tallybook.check_trees, 2024, 3, "1=30"),
            ("at least one pair", tallybook.check_trees, 2024, 1, " ,\n"),
            ("'3=30'", tallybook.check_trees, 2024, 1, "1=30 3=30"),
            ("isn't a tree's number", tallybook.check_trees, 2024, 1, "1=30\u00a02=30"),
        ]:
            self.assertRaisesRegex(TallyError, message, change, self.folder, *arguments)
            self.assertEqual(self.file.read_text(), before)

    def test_a_failed_save_leaves_the_old_book(self):
        with mock.patch("os.fsync", side_effect=OSError("the disk is full")):
            self.assertRaises(OSError, tallybook.add_walk, self.folder, 2025, "36 33/45 43")
        self.assertEqual(list(tallybook.load(self.folder).walks), [2024])

    def test_a_save_that_fails_at_any_step_is_reported_and_loses_nothing(self):
        error = OSError("the disk is full")
        for name, results, expected_row in [
            ("os.fsync", [error], "40"),
            ("os.replace", [error], "40"),
            ("os.fsync", [None, error], "40 38"),  # The new book is already in place.
        ]:
            with mock.patch(name, side_effect=results):
                self.assertRaises(OSError, tallybook.rewalk_row, self.folder, 2024, 2, "40 38")
            self.assertEqual(tallybook.load(self.folder).walks, {2024: ["31 28", expected_row]})

    def test_what_a_failed_save_left_behind_is_not_saved_by_the_next(self):
        with mock.patch("os.replace", side_effect=OSError("the disk is full")):
            self.assertRaises(OSError, tallybook.add_walk, self.folder, 2025, "36 33/45 43")
        tallybook.add_walk(self.folder, 2026, "/")
        self.assertEqual(self.file.read_text(), "rows 2 2\n2024: 31 28 / 40\n2026: /\n")

    def test_a_save_never_lets_more_people_use_the_book(self):
        self.addCleanup(os.umask, os.umask(0))
        leftover = Path(f"{self.file}.new")
        for mode, has_leftover, (change, *arguments) in itertools.product(
            [0o400, 0o600, 0o640, 0o660, 0o444, 0o644, 0o664],
            [False, True],
            [(tallybook.add_walk, 2024, "1/2", True), (tallybook.rewalk_row, 2024, 1, "1")],
        ):
            with self.subTest(mode=oct(mode), has_leftover=has_leftover, change=change.__name__):
                self.file.chmod(mode)
                if has_leftover:
                    leftover.touch(0o666)
                change(self.folder, *arguments)
                self.assertEqual(oct(self.file.stat().st_mode & 0o777), oct(mode))

    def test_the_new_book_is_synced_before_it_takes_the_name_and_the_folder_after(self):
        """This order is what keeps a book through a power cut."""
        before, synced = self.file.read_text(), []

        def note_sync(handle):
            synced.append((os.fstat(handle), self.file.read_text()))

        with mock.patch("os.fsync", note_sync):
            tallybook.add_walk(self.folder, 2025, "36 33/45 43")

        after = before + "2025: 36 33/45 43\n"
        [(file, book_then), (folder, book_at_end)] = synced
        self.assertTrue(os.path.samestat(file, self.file.stat()))
        self.assertTrue(os.path.samestat(folder, os.stat(self.folder)))
        self.assertEqual((file.st_size, book_then, book_at_end), (len(after), before, after))

    def test_adds_and_rewalks_at_the_same_time_are_all_kept(self):
        # Each save is slowed between its read and its rename, so any that didn't take turns overlap.
        with mock.patch("os.fsync", lambda _: time.sleep(0.02)), ThreadPoolExecutor(4) as pool:
            saves = [
                pool.submit(tallybook.rewalk_row, self.folder, 2024, 1, "32 29"),
                pool.submit(tallybook.add_walk, self.folder, 2025, "1/2"),
                pool.submit(tallybook.rewalk_row, self.folder, 2024, 2, "40 38"),
                pool.submit(tallybook.add_walk, self.folder, 2026, "3/4"),
            ]
            for save in saves:
                save.result()

        self.assertEqual(
            tallybook.load(self.folder).walks,
            {2024: ["32 29", "40 38"], 2025: ["1", "2"], 2026: ["3", "4"]},
        )

    def test_checks_at_the_same_time_as_other_saves_are_all_kept(self):
        with mock.patch("os.fsync", lambda _: time.sleep(0.02)), ThreadPoolExecutor(4) as pool:
            saves = [
                pool.submit(tallybook.check_trees, self.folder, 2024, 1, "1=32"),
                pool.submit(tallybook.add_walk, self.folder, 2025, "1/2"),
                pool.submit(tallybook.check_trees, self.folder, 2024, 1, "2=29"),
                pool.submit(tallybook.rewalk_row, self.folder, 2024, 2, "40 38"),
            ]
            for save in saves:
                save.result()

        book = tallybook.load(self.folder)
        self.assertEqual(book.walks, {2024: ["31 28", "40 38"], 2025: ["1", "2"]})
        self.assertEqual(sorted(book.checks[2024][0]), [(1, 32), (2, 29)])

    def test_a_book_saved_by_an_editor_is_read_and_added_to(self):
        self.file.write_bytes(b"\xef\xbb\xbfrows 2 2\r\n2024: 31 28/40")
        tallybook.add_walk(self.folder, 2025, "1/2")
        self.assertEqual(
            tallybook.load(self.folder).walks, {2024: ["31 28", "40"], 2025: ["1", "2"]}
        )

    def test_a_book_that_cannot_be_read_is_never_saved_over(self):
        for damaged in [b"", b"rows 2 2\n2024 31/40\n", b"rows 2 2\n2024: 31\xff/40\n"]:
            self.file.write_bytes(damaged)
            self.assertRaises(TallyError, tallybook.add_walk, self.folder, 2025, "1/2", True)
            self.assertRaises(TallyError, tallybook.create, self.folder, [2, 2])
            self.assertEqual(self.file.read_bytes(), damaged)

    def test_a_damaged_line_is_named(self):
        self.file.write_text("rows 2 2\r\n\r\n2024 31 28/40 38\r\n")
        self.assertRaisesRegex(TallyError, "line 3", tallybook.load, self.folder)

    def test_a_bad_check_line_is_named_though_it_was_cancelled(self):
        for line in [
            "2025 row 1 check: 1=30",
            "2024 row 3 check: 1=30",
            "2024 check: 1=30",
            "2024 row 1 check:",
            "2024 row 1 check: 30",
            "2024 row 1 check: 3=30",
            "2024 row 1 check: 1=30 1=31",
            f"2024 row 1 check: 1={2**63}",
        ]:
            self.file.write_text(f"rows 2 2\n2024: /\n{line}\n2024: /\n2025: /\n")
            self.assertRaisesRegex(TallyError, "line 3", tallybook.load, self.folder)


unittest.main()
