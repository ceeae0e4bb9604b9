"""The Python side of book.stet, which passes each call on to tallybook."""

import contextlib

import tallybook
from stet import BookError, Mark, SavedRow, Walk

MARKS = {tallybook.STUMP: Mark.stump, tallybook.GAP: Mark.gap, None: Mark.unmeasured}


@contextlib.contextmanager
def reporting_errors():
    """Passes on the failures that the owner can do something about. Any other is a bug, and panics."""
    try:
        yield
    except (tallybook.TallyError, OSError) as error:
        raise BookError(str(error)) from None


def create(folder, spot_counts):
    with reporting_errors():
        tallybook.create(folder, spot_counts)


def add_walk(folder, year, tally, replaces):
    with reporting_errors():
        tallybook.add_walk(folder, year, tally, replaces)


def rewalk_row(folder, year, row_number, tally):
    with reporting_errors():
        tallybook.rewalk_row(folder, year, row_number, tally)


def load(folder):
    with reporting_errors():
        book = tallybook.load(folder)
    walks = sorted(book.walks.items())
    return [
        SavedRow(spot_count, [Walk(year, rows[index]) for year, rows in walks])
        for index, spot_count in enumerate(book.spot_counts)
    ]


def read_row(row_number, spot_count, tally):
    with reporting_errors():
        spots = tallybook.read_row(row_number, spot_count, tally)
    return [Mark.girth(spot) if isinstance(spot, int) else MARKS[spot] for spot in spots]
