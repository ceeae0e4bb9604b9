# Notes

## Rules that must always hold
1. A measurement belongs to at most one tree.
2. Matches never cross: within a row, a walk's measurements go to trees in the order in which they were walked. That's about the walk alone, and not its checks.
3. A spot that shows a stump never shows a mature tree, of 30 cm or more, the next year. A mature size on last year's stump isn't placed, whether it was walked or checked. A stump that would be carried over keeps its `?` in the year before a mature size.
4. A tree that I skipped is shown as unmeasured, unless I checked it. Every size in its history is one that I entered for that row in that year.
5. A complete walk reads just as it did with the old reader, in fast rows too. A row's walk is **complete** when it has an entry for every spot and each is plausible where it falls. That too is about the walk alone. Where agreeing with the old reader would break rule 3, rule 3 wins.
6. A walk that I saved is never lost, and a measurement that fits no tree is still shown to me.
7. If last year's unplaced stumps can't all fit in their stretch this year, no mature size there goes without a `!`, unless it's confirmed or those stumps are settled. A known gap is no room for one. That `!` never moves or hides a size of its walk, so rule 5 holds for it too.
8. No command goes to work on a row of over 5000 spots.
9. A check goes to the tree that I named, or is shown as not placed. It never moves another entry of that year, and what the walk gave that tree is still shown.
10. Carrying a stump or a gap over only changes a `?` in a cell. No size of that year moves, changes or disappears, and none of its `!`s or reasons to walk again comes or goes. It can bring a later size a `!`, which never moves or hides a size of that later walk.
11. A tree whose latest entry is a size is never shown as a stump or a gap because I missed it. The limit is that a walk which isn't complete can give a missed tree its neighbour's `x` or `g`.
12. If an unplaced size can only have stood at known stumps or gaps, none of them is carried over until it gets an entry.

## Other rules
These are the finer rules, which SPEC.md and README.md don't give.

### Placing a walk
- A row's first walk is taken to be in its usual direction, since there's nothing to check it against.
- Until something is known of a row, a walk with too few entries can't be placed. With too many, a spot gets an entry only if it would get the same whichever are dropped. Later years aren't used to place them.
- A size that two trees could about equally well have goes to neither. That includes sizes that fit a slow row one way and a fast row another, as `44 64` does after `20 40 60`. How fast the row grew in earlier years isn't used to choose.
- The usual direction stands where the sizes fit either way. A walk is said to have gone the other way only if that's clearly better. If it's only a little better, just the entries on which both ways agree are placed.
- A `?` fits any spot as well as any other entry does, so it fits a known gap or stump as its own `g` or `x` would.
- A row with an entry for every spot, some of them implausible, is still read by position unless another alignment is clearly better.
- A reversed walk that's plausible as it stands is complete, which is likelier under a high limit. If a complete walk fits clearly better the other way round, it **may have been reversed**: it's read by position, with a `!` on each unchecked entry other than `?`.

### Growth
- A size is **plausible** if it's at most 2 cm below the tree's last one, since the tape may read short, and hasn't gained more than the limit for each year between. If the last one was doubted, it may follow from the last undoubted one instead. Any other size gets a `!`, unless it's confirmed.
- Each walk of each row has its own **limit**, which is twice the middle gain, but at least 15 and at most 30 cm a year. The middle gain is the median, or the lower of the two middle ones. With fewer than two gains, the limit is 15.
- A tree has a **gain** if it has a size this year, and its latest earlier entry other than `?` is a size too, doubted or not. The gain is the difference divided by the years between, rounded down.
- To tell whether a walk is complete, its limit comes from the sizes taken by position. To tell which get a `!`, it comes from the sizes that the table shows, checks included, so an unplaced size doesn't count.
- A stump or a gap may have a sprout or a seedling, which grows from 0 cm. It's held to the walk's limit, but doesn't count towards it. A size of 0 is a seedling that's too short to measure, and not a gap.
- For the `!` alone, a sprout or a seedling has only had the years since its stump or gap was last entered or carried over. A year in which a stump keeps its `?` only for rule 3 counts as carried over, but no other year with a `?` does. A size that's too large for those years is **sudden**, unless it follows from a doubted size, and gets a `!` unless it's confirmed. To place a walk, and to tell whether it's complete or may have been reversed, the years count from the entry.

### Stumps and gaps that are walked past
- A spot is **known to be empty** if its latest entry other than `?` and its last undoubted one are both `x` or `g`, unless an overfull stretch has ended that. It's a **known gap** if that undoubted entry is `g`. Any other spot that's unmeasured is a **missed tree**.
- If a walk gives a known empty spot no entry, and it has no placed check, its last undoubted entry is **carried over** into its cell, with no `!`, for as many years as it's passed. The cell keeps its `?` if one was typed for it, in the walk or a check, if the row's tally has no entries, in the stretch of a size that wasn't placed, settled or not, and where rule 3 needs it.
- A check that wasn't placed doesn't stop a stump or a gap from being carried over, even if it replaced a `?`. Nor does an unplaced `x`, `g` or `?`, or an earlier year's unplaced size that had room at other spots.
- What's carried over isn't an entry, so a check there is remarked on with `was ?`. Every other rule takes that cell as `?` too, except for rule 3, sudden sizes and `compare`, which lists a carried `x` or `g` even where the old reader has `?`.

### Checks
- Each pair has no space inside. Pairs come in any order, and always need a space, a comma or a line break between them, even after a mark. They're saved as typed, on one line. If a pair is malformed, is outside the row or names a tree twice, the message quotes the first such pair and nothing is saved.
- A check takes the place of what the walk gave its tree, and of that tree's earlier check, so `3=?` strikes out tree 3's entry. The doubts, the later years and `compare` go by the check. The year's last remark says what the walk gave the tree.
- If rule 3 keeps a check from being placed, the tree is unchecked and shows what the walk gave it, even if an earlier check was placed.
- A checked size is **confirmed** if it's within 2 cm of the size that the walk gave that tree, or of the check that it replaced, placed or not. It then never gets a `!`. Checks before that one, and cancelled ones, confirm nothing.

### Entries that weren't placed
- Each lies in a **stretch**: the spots strictly between those of the nearest placed entries before and after it, in the direction that the report gives the walk. A placed `?` doesn't bound a stretch. Where there's no such entry, the stretch runs to that end of the row. It may have no spots.
- An unplaced entry is **settled** if its stretch has a checked tree and no missed tree. It's still listed as not placed. A tree that was struck out with `?` is checked, and unmeasured too. A check that isn't placed is never settled.
- A stretch is **overfull** if it has more unplaced sizes than spots that weren't known to be empty before that walk. None of its spots is then known to be empty, from that year until it gets an entry other than `?`, walked or checked. Meanwhile it's a missed tree in every rule, including where later walks are placed. A check that wasn't placed neither starts nor ends that.
- For rule 7, each unplaced `x` needs a spot of its own in the very next calendar year. A spot is room for one unless it shows a mature size then, or was a known gap after the `x`'s year and its checks. So a known stump is room. If there's too little, each mature size in the stretch is a **possible stump**, even at a known gap, and later years treat it as any other doubted size. An unplaced `g` rules nothing out.

### Rows to walk again
- A row is listed if its latest year has a missed tree, a doubted entry, an unplaced size that isn't settled, or an unplaced check. A row with a check that year, placed or not, is never listed as "not walked".
- "May have been walked the other way" is a reason only while one of that walk's doubted entries is unchecked. It then stands in for "unlikely growth", even at a checked tree.
- A possible stump is always the last reason. "Unlikely growth" names such a tree only if its size is implausible or sudden too.

### Commands and the book
- Entries are separated by spaces, commas or line breaks, which marks don't need. `X` and `G` are accepted. A tally with any other character, such as a decimal point, is refused, and so is one that doesn't have a part for every row.
- Years have four digits, and may be added in any order. Each report works out all the histories afresh.
- `add` refuses a year after the present one, even with `--replace`. That goes by the computer's time zone, or by UTC if it doesn't know the zone that it's set to. A book that already holds such a year still opens, and `rewalk` and `check` still work on that year.
- A second walk for a year is refused without `--replace`, which also takes the place of that year's `rewalk`s and checks. `rewalk` takes the whole row, in its usual direction, and cancels that row's checks for the year.
- Replaced walks and checks stay in tallies.txt, and a bad check line is refused even if it was cancelled. Of two lines for one year, the later counts. A save keeps the file's permissions, less the umask.
- A book that already has a row of over 5000 spots is refused and left as it is, until line 1 of its tallies.txt is mended.
- Any command makes the folder BOOK if it's missing, because the sandbox round Python does so as it starts.
- The exit code is 2 for a wrong command line, which includes an `init` with a row of 0 or over 5000 spots, and 1 for a refused year, tally or check, a book that can't be read or saved, or output that can't be written, as to a closed pipe.
