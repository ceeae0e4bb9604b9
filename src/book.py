"""The Python side of book.stet, which passes each call on to tallybook."""

import contextlib

import tallybook
from stet import BookError, Mark, Pair, SavedRow, Walk

MARKS = {
    tallybook.STUMP: Mark.stump,
    tallybook.GAP: Mark.gap,
    tallybook.UNMEASURED: Mark.unmeasured,
    None: Mark.unmeasured,
}


def mark_of(entry):
    return Mark.girth(entry) if isinstance(entry, int) else MARKS[entry]


@contextlib.contextmanager
def reporting_errors():
    """Passes on the failures that the owner can do something about. Any other is a bug, and panics."""
    try:
        yield
    except (tallybook.TallyError, OSError) as error:
        raise BookError(str(error)) from None


def create(folder, spot_counts):
    with reporting_errors():
        tallybook.create(folder, spot_counts)


def add_walk(folder, year, tally, replaces):
    with reporting_errors():
        tallybook.add_walk(folder, year, tally, replaces)


def rewalk_row(folder, year, row_number, tally):
    with reporting_errors():
        tallybook.rewalk_row(folder, year, row_number, tally)


def check_trees(folder, year, row_number, pairs):
    with reporting_errors():
        tallybook.check_trees(folder, year, row_number, pairs)


def walk_of(book, year, index):
    pairs = [Pair(tree, mark_of(entry)) for tree, entry in book.checks[year][index]]
    return Walk(year, book.walks[year][index], pairs)


def load(folder):
    with reporting_errors():
        book = tallybook.load(folder)
    years = sorted(book.walks)
    return [
        SavedRow(spot_count, [walk_of(book, year, index) for year in years])
        for index, spot_count in enumerate(book.spot_counts)
    ]


def read_row(row_number, spot_count, tally):
    with reporting_errors():
        spots = tallybook.read_row(row_number, spot_count, tally)
    return [mark_of(spot) for spot in spots]
