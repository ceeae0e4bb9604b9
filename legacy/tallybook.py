"""Stores a woodlot's yearly tallies, and reads them by position.

A tally is what the owner types on a walk, with a slash between rows:

    31 28 x 35/40 g 38 ?

A number is a girth in centimetres, x is a stump, g is a gap and ? is a tree
that wasn't measured. Row 1 is walked up, row 2 down, and so on.

A book is a folder with one text file. Lines are only ever added to it, and a
later line takes the place of an earlier one when the book is loaded:

    rows 4 4
    2024: 31 28 x 35/40 g 38 ?
    2024 row 2: 40 g 38 33
    2024 row 1 check: 2=29 4=x

A check gives single trees of a row an entry each, by their numbers from the
bottom up. A later walk of that row in that year cancels it.
"""

import contextlib
import fcntl
import os
import re
from dataclasses import dataclass, field

FILE_NAME = "tallies.txt"
STUMP, GAP, UNMEASURED = "x", "g", "?"
MAX_SPOTS = 5000  # In one row. src/book.stet has this limit too.
MAX_GIRTH = 2**63 - 1  # The most that fits the command's types, as in a tally.

ENTRY = re.compile(r"[0-9]+|[^ \t\r\n,]")
WORD = re.compile(r"[^ \t\r\n,]+")
PAIR = re.compile(r"([0-9]+)=([0-9]+|[xXgG?])")
PLAN_LINE = re.compile(r"rows((?: [1-9][0-9]*)+)")

# A number with more digits than this allows wouldn't fit the command's types.
WALK_LINE = re.compile(r"([1-9][0-9]{3})(?: row ([0-9]{1,19}))?:(.*)")
CHECK_LINE = re.compile(r"([1-9][0-9]{3}) row ([0-9]{1,19}) check:(.*)")


class TallyError(Exception):
    """A mistake in a tally or a book, worded for the owner."""


def parse_row(text):
    """Returns a row's entries as they were typed. Each is an int, STUMP, GAP or UNMEASURED."""
    entries = []
    for word in ENTRY.findall(text):
        if word.isascii() and word.isdigit():
            entries.append(int(word.lstrip("0") or "0"))  # int() limits digits, even zeros.
        elif word.lower() in (STUMP, GAP, UNMEASURED):
            entries.append(word.lower())
        else:
            raise TallyError(f"{word!r} isn't a size, x, g or ?")
    return entries


def parse_pairs(text, spot_count):
    """Returns a (tree, entry) for each pair of one check, such as "3=38 7=x", as they were typed."""
    pairs = {}
    for word in WORD.findall(text):
        match = PAIR.fullmatch(word)
        if not match:
            raise TallyError(f"'{word}' isn't a tree's number, = and one size, x, g or ?")
        if not match[1].strip("0") or _is_over(match[1], spot_count):
            raise TallyError(f"'{word}' names no tree of this row, which has {spot_count}")
        if match[2].isdigit() and _is_over(match[2], MAX_GIRTH):
            raise TallyError(f"the size in '{word}' has too many digits")

        tree = int(match[1].lstrip("0"))
        if tree in pairs:
            raise TallyError(f"'{word}' names tree {tree} a second time")
        [pairs[tree]] = parse_row(match[2])

    if not pairs:
        raise TallyError("a check needs at least one pair, such as 3=38")
    return list(pairs.items())


def _is_over(digits, limit):
    """The digits are counted first, since int() refuses thousands of them."""
    digits = digits.lstrip("0") or "0"
    return len(digits) > len(str(limit)) or int(digits) > limit


def read_row(row_number, spot_count, text):
    """Returns what stands at each spot of a row, from the bottom up, or None where nothing is known.

    The nth entry goes to the nth spot along the walk. So one skipped tree shifts all that follow it.
    """
    entries = [None if entry == UNMEASURED else entry for entry in parse_row(text)]
    spots = (entries + [None] * spot_count)[:spot_count]
    return spots if row_number % 2 == 1 else spots[::-1]


@dataclass
class Book:
    spot_counts: list
    walks: dict = field(default_factory=dict)  # For each year, a text for each row.
    checks: dict = field(default_factory=dict)  # For each year, each row's pairs, oldest first.

    def apply(self, line):
        """Takes in a line that records a walk of the woodlot or of one row, or a check."""
        if check := CHECK_LINE.fullmatch(line):
            self._add_check(int(check[1]), int(check[2]), check[3])
            return

        match = WALK_LINE.fullmatch(line)
        if not match:
            raise TallyError(
                "expected 'YEAR: TALLY' or 'YEAR row N: TALLY' or 'YEAR row N check: PAIRS'"
            )

        year, rows = int(match[1]), [row.strip() for row in match[3].split("/")]
        if match[2] is None:
            self._set_walk(year, rows)
        else:
            self._set_row(year, int(match[2]), rows)

    def _set_walk(self, year, rows):
        if len(rows) != len(self.spot_counts):
            raise TallyError(
                f"expected {len(self.spot_counts)} rows in the tally, but found {len(rows)}"
                " (keep the slash of a row that you didn't walk)"
            )
        self.walks[year] = rows
        self.checks[year] = [[] for _ in rows]

    def _set_row(self, year, row_number, rows):
        self.require_row(year, row_number)
        if len(rows) != 1:
            raise TallyError("the tally of one row can't have a slash")
        self.walks[year][row_number - 1] = rows[0]
        self.checks[year][row_number - 1] = []

    def _add_check(self, year, row_number, text):
        self.require_row(year, row_number)
        self.checks[year][row_number - 1] += parse_pairs(text, self.spot_counts[row_number - 1])

    def require_row(self, year, row_number):
        if year not in self.walks:
            raise TallyError(f"there's no walk for {year}")
        if not 1 <= row_number <= len(self.spot_counts):
            raise TallyError(f"there's no row {row_number}")


def create(folder, spot_counts):
    """Starts a book in a folder that exists, for rows with these numbers of planting spots."""
    line = " ".join(["rows", *map(str, spot_counts)])
    _parse_book(line)
    with _locked(folder) as handle:
        if os.path.exists(os.path.join(folder, FILE_NAME)):
            raise TallyError("there's a book in that folder already")
        _write(folder, handle, line + "\n")


def load(folder):
    return _parse_book(_read(folder))


def add_walk(folder, year, tally, replace=False):
    with _adding_line(folder, str(year), tally) as book:
        if not replace and year in book.walks:
            raise TallyError(f"there's a walk for {year} already")
        _require_readable(tally)


def rewalk_row(folder, year, row_number, tally):
    with _adding_line(folder, f"{year} row {row_number}", tally) as book:
        book.require_row(year, row_number)
        _require_readable(tally)


def check_trees(folder, year, row_number, pairs):
    with _adding_line(folder, f"{year} row {row_number} check", pairs) as book:
        book.require_row(year, row_number)
        parse_pairs(pairs, book.spot_counts[row_number - 1])


def _require_readable(tally):
    for row in tally.split("/"):
        parse_row(row)


@contextlib.contextmanager
def _adding_line(folder, heading, typed):
    """Lends the book to a block, and then saves it with one more line if it can be loaded so.

    The block refuses the line by raising. It should try what was typed as it is, since a line can't
    hold a negative row, and makes a space of any kind of blank.
    """
    with _locked(folder) as handle:
        text = _read(folder)
        book = _parse_book(text)
        yield book

        line = f"{heading}: {' '.join(typed.split())}"
        book.apply(line)
        _write(folder, handle, f"{text.rstrip()}\n{line}\n")


def _parse_book(text):
    first, *rest = text.split("\n")
    plan = PLAN_LINE.fullmatch(first.strip())
    if not plan:
        raise TallyError(f"{FILE_NAME}, line 1: expected 'rows' and the number of spots in each")

    counts = plan[1].split()
    if any(_is_over(count, MAX_SPOTS) for count in counts):
        raise TallyError(f"{FILE_NAME}, line 1: a row can have at most {MAX_SPOTS} spots")

    book = Book([int(count) for count in counts])
    for number, line in enumerate(rest, start=2):
        try:
            if line.strip():
                book.apply(line.strip())
        except TallyError as error:
            raise TallyError(f"{FILE_NAME}, line {number}: {error}") from None
    return book


@contextlib.contextmanager
def _locked(folder):
    """Makes writers take turns. The lock is on the folder, since each save replaces the file."""
    handle = os.open(folder, os.O_RDONLY | os.O_DIRECTORY)
    try:
        fcntl.flock(handle, fcntl.LOCK_EX)
        yield handle
    finally:
        os.close(handle)


def _read(folder):
    try:
        with open(os.path.join(folder, FILE_NAME), encoding="utf-8-sig") as file:
            return file.read()
    except FileNotFoundError:
        raise TallyError("there's no book in that folder") from None
    except UnicodeDecodeError:
        raise TallyError(f"{FILE_NAME} isn't UTF-8 text") from None


def _write(folder, folder_handle, text):
    """Leaves the old file or the new one, whenever the power fails."""
    path = os.path.join(folder, FILE_NAME)
    mode = os.stat(path).st_mode & 0o777 if os.path.exists(path) else 0o666

    # The command's sandbox allows no chmod, so the file is made afresh with the book's permissions.
    with contextlib.suppress(FileNotFoundError):
        os.remove(path + ".new")
    handle = os.open(path + ".new", os.O_WRONLY | os.O_CREAT | os.O_EXCL, mode)
    with open(handle, "w", encoding="utf-8") as file:
        file.write(text)
        file.flush()
        os.fsync(file.fileno())
    os.replace(path + ".new", path)
    os.fsync(folder_handle)
