# Notes

## Open questions
None.

## Rules that must always hold
1. A measurement belongs to at most one tree.
2. Matches never cross: within a row, measurements go to trees in the order in which they were walked.
3. A recorded stump is never a mature tree the next year.
4. A tree that I skipped is shown as unmeasured. Every size in its history is one that I entered for that row in that year.
5. A complete walk reads just as it did with the old reader, in fast rows too. A row's walk is complete when it has an entry for every spot and each is plausible where it falls. Where agreeing with the old reader would break rule 3, rule 3 wins.
6. A walk that I saved is never lost, and a measurement that fits no tree is still shown to me.

## Other rules
- Trees are numbered from the end where row 1 begins. A row's first walk is taken to be in its usual direction, since there's nothing to check it against.
- Until something is known of a row, a walk with too few or too many entries can't be placed. Later years aren't used to place it.
- A size that two trees could about equally well have goes to neither. Both are unmeasured, and the size is listed as not placed. That includes sizes that fit a slow row one way and a fast row another, as `44 64` does after `20 40 60`. How fast the row grew in earlier years isn't used to choose.
- To tell whether a walk is complete, its limit on growth comes from the sizes taken by position. To tell which get a `!`, it comes from the sizes as the report places them, so an unplaced size doesn't count.
- A row with an entry for every spot, some of them implausible, is still read by position unless another alignment is clearly better. A mature tree on last year's stump is left unplaced.
- A size with implausible growth is shown with `!`. A later size may follow from it, or from the last one that wasn't doubted.
- A stump or a gap may have a sprout or a seedling, which grows from 0 cm. It's held to the walk's limit, but doesn't count towards it. A size of 0 is a seedling that's too short to measure, and not a gap.
- A complete row that fits clearly better the other way round is read by position, with a `!` on each entry.
- A known gap or stump that was passed without an entry is shown as `?` too, but isn't a reason to walk again. A spot is known to be empty if its latest entry and its last undoubted one are both `x` or `g`.
- A row is worth walking again if, in the latest year, a tree that may be standing is unmeasured, an entry is doubted, or a size wasn't placed.
- Entries are separated by spaces, commas or line breaks, which marks don't need. `X` and `G` are accepted. A tally with any other character, such as a decimal point, is refused.
- A tally needs a part for every row, in order. A row that wasn't walked is left empty, as in `31 28//40 38`.
- Years have four digits, and may be added in any order. Each report works out all the histories afresh.
- A second walk for a year is refused without `--replace`, which also takes the place of that year's `rewalk`s. `rewalk` takes the whole row, in its usual direction.
- The book is the text file BOOK/tallies.txt. Replaced walks stay in it. A wrong year or a wrong number of spots is mended by editing it.
- Any command makes the folder BOOK if it's missing, because the sandbox round Python does so as it starts.
- The exit code is 2 for a wrong command line, and 1 for a refused tally or a book that can't be read or saved.
