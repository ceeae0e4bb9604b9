# Notes

## Rules that must always hold
1. A measurement belongs to at most one tree.
2. Matches never cross: within a row, a walk's measurements go to trees in the order in which they were walked. That's about the walk alone, and not its checks.
3. A spot that shows a stump never shows a mature tree the next year, checked or not. That goes for a stump that's carried over too, which keeps its `?` in the year before a mature size.
4. A tree that I skipped is shown as unmeasured, unless I checked it. Every size in its history is one that I entered for that row in that year.
5. A complete walk reads just as it did with the old reader, in fast rows too. A row's walk is complete when it has an entry for every spot and each is plausible where it falls. That too is about the walk alone. Where agreeing with the old reader would break rule 3, rule 3 wins.
6. A walk that I saved is never lost, and a measurement that fits no tree is still shown to me.
7. If last year's unplaced stumps can't all fit in their stretch this year, no mature size there goes without a `!`, unless it's confirmed or those stumps are settled. A known gap is no room for one. That `!` never moves or hides a size of its walk, so rule 5 holds for it too.
8. No command goes to work on a row of over 5000 spots.
9. A check goes to the tree that I named, or is shown as not placed. It never moves another entry of that year, and what the walk gave that tree is still shown.
10. Carrying a stump or a gap over only changes a `?` in a cell. No size of that year moves, changes or disappears, and none of its `!`s or reasons to walk again comes or goes. It can bring a later size a `!`, which never moves or hides a size of that later walk.
11. A stump or a gap is never carried over to a tree that I missed, if its latest entry is a size. But an imperfect walk can give a missed tree its neighbour's `x`, which README.md has as a limit.
12. If an unplaced size can only have stood at known stumps or gaps, none of them is carried over until it gets an entry.

## Other rules
- Trees are numbered from the end where row 1 begins. A row's first walk is taken to be in its usual direction, since there's nothing to check it against.
- Until something is known of a row, a walk with too few entries can't be placed. With too many, a spot gets an entry only if it would get the same whichever are dropped. Later years aren't used to place them.
- A size that two trees could about equally well have goes to neither. Both are unmeasured, and the size is listed as not placed. That includes sizes that fit a slow row one way and a fast row another, as `44 64` does after `20 40 60`. How fast the row grew in earlier years isn't used to choose.
- The usual direction stands where the sizes fit either way. A walk is said to have gone the other way only if that's clearly better. If it's only a little better, just the entries on which both ways agree are placed.
- To tell whether a walk is complete, its limit on growth comes from the sizes taken by position. To tell which get a `!`, it comes from the sizes that the table shows, checks included, so an unplaced size doesn't count.
- A `?` fits any spot as well as any other entry does, so it fits a known gap or stump as its own `g` or `x` would. It still shows as `?`.
- A row with an entry for every spot, some of them implausible, is still read by position unless another alignment is clearly better. A mature tree on a spot that showed a stump last year is left unplaced.
- A size with implausible growth is shown with `!`, unless it's confirmed. A later size may follow from it, or from the last one that wasn't doubted.
- A stump or a gap may have a sprout or a seedling, which grows from 0 cm. It's held to the walk's limit, but doesn't count towards it. A size of 0 is a seedling that's too short to measure, and not a gap.
- For the `!` alone, growth from a stump or a gap counts from the last year in which it was entered or carried over. That includes a year in which a stump keeps its `?` only because a mature size follows, but no other year with a `?`. A size that's too large for those years is sudden, unless it follows from a doubted size. To place a walk, and to tell whether it's complete or may have been reversed, it counts from the entry.
- A complete row that fits clearly better the other way round is read by position, with a `!` on each unchecked entry other than `?`. That's a reason to walk again only while one of those is left, and it then stands in for "unlikely growth", even at a checked tree.
- A known gap or stump that was passed, with a `?` or with no entry, isn't a reason to walk again. A spot is known to be empty if its latest entry other than `?` and its last undoubted one are both `x` or `g`.
- If a walk's stretch has more unplaced sizes than spots that weren't known to be empty before that walk, none of its spots is known to be empty, from that year until it gets an entry other than `?`, walked or checked. Meanwhile it's a missed tree in every rule, including where later walks are placed. A check that wasn't placed neither starts nor ends that.
- If a walk gives such a spot no entry, and it has no placed check, its last undoubted entry is carried over: the cell shows it, with no `!`. It keeps its `?` if the row's tally has no entries, in the stretch of a size that wasn't placed, settled or not, and where rule 3 needs it.
- A check that wasn't placed doesn't stop a stump or a gap from being carried over, even if it replaced a `?`. Nor does an unplaced `x`, `g` or `?`, or an earlier year's unplaced size that had room at other spots.
- What's carried over isn't an entry, and every other rule takes that cell as `?`, but for the `!` on growth. `compare` goes by it too, so it lists a carried `x` or `g` even where the old reader has `?`.
- A row is worth walking again if, in the latest year, a tree that may be standing is unmeasured, an entry is doubted, or a size wasn't placed and isn't settled. A possible stump is given as the last reason, even after "may have been walked the other way". "Unlikely growth" names such a tree only if its size is implausible or sudden too.
- A spot isn't room for an unplaced `x` if, after that `x`'s year and its checks, it's known to be empty and its last undoubted entry is `g`. A mature size at such a spot is a possible stump like any other in its stretch.
- A check takes the place of what the walk gave its tree, and of that tree's earlier check. One of 30 cm or more on last year's stump isn't placed: the tree is then unchecked and shows what the walk gave it, even if an earlier check was placed.
- A checked size is confirmed if it's within 2 cm of the size that the walk gave that tree, or of the check that it replaced, placed or not. Checks before that one, and cancelled ones, confirm nothing.
- An unplaced entry is settled if its stretch has a checked tree, and no unmeasured tree that may be standing. A tree that was struck out with `?` is checked, and unmeasured too. A check that isn't placed is never settled.
- A row with a check in the latest year, placed or not, is never listed as "not walked".
- Entries are separated by spaces, commas or line breaks, which marks don't need. `X` and `G` are accepted. A tally with any other character, such as a decimal point, is refused.
- Pairs always need a separator, even after a mark. They're saved as typed, on one line. A refusal quotes the first bad pair.
- A tally needs a part for every row, in order. A row that wasn't walked is left empty, as in `31 28//40 38`.
- `add` refuses a year after the present one, even with `--replace`. That goes by the computer's time zone, or by UTC if it doesn't know the zone that it's set to. A book that already holds such a year still opens, and `rewalk` and `check` still work on that year.
- Years have four digits, and may be added in any order. Each report works out all the histories afresh.
- A second walk for a year is refused without `--replace`, which also takes the place of that year's `rewalk`s and checks. `rewalk` takes the whole row, in its usual direction, and cancels that row's checks for the year.
- The book is the text file BOOK/tallies.txt. Replaced walks and checks stay in it, and a bad check line is refused even if it was cancelled. A wrong year or a wrong number of spots is mended by editing it. Of two lines for one year, the later counts. A save keeps the file's permissions, less the umask.
- Any command makes the folder BOOK if it's missing, because the sandbox round Python does so as it starts.
- The exit code is 2 for a wrong command line, which includes an `init` with a row of 0 or over 5000 spots, and 1 for a refused year, tally or check, a book that can't be read or saved, or output that can't be written, as to a closed pipe.
