# Woodlot
Keeps the trunk sizes from a yearly walk of a woodlot, and prints each tree's history and the rows worth walking again. The old Python reader goes by position, so one skipped tree shifts the rest of its row. This one lines each walk up with earlier years, despite skipped trees, stumps and rows walked the wrong way.

Build it with `stet release -o out/woodlot`, which needs Python 3.11 or later, and put out/ on your PATH.

## Using it
Walk up row 1, down row 2, and so on, and type a slash between rows. A number is a girth in whole centimetres, `x` is a stump, `g` is a gap, and `?` is a tree that you didn't measure. The first walk of a row needs an entry for every planting spot. After that, known gaps and stumps can be left out, and are still shown.

A row may have at most 5000 spots, and `init` refuses more. If a book already has a longer row, the other commands refuse it and leave it as it is, so mend line 1 of its tallies.txt. `add` refuses a year that hasn't come by the computer's calendar.

This starts a book in the folder plot, for rows of 5 and 4 spots. In 2025 the owner passes the gap at tree 4 of row 1, which still shows as `g`, and walks row 2 the wrong way, and in 2026 misses a tree.

```sh
woodlot plot init 5 4
woodlot plot add 2024 "20 45 31 g 38/52 27 40 33"
woodlot plot add 2025 "26 x 36 43/39 45 33 57"
woodlot plot add 2026 "31 x 42 g 49/63 50 44"
woodlot plot report
```
```text
Row 1
tree  2024  2025  2026
   1    20    26    31
   2    45     x     x
   3    31    36    42
   4     g     g     g
   5    38    43    49

Row 2
tree  2024  2025  2026
   1    33    39    44
   2    40    45    50
   3    27    33     ?
   4    52    57    63
2025: walked the other way

Girths are in cm. x stump, g gap, ? unmeasured, ! doubtful

Worth walking again:
  row 2: tree 3 unmeasured
```
To clear that, go back to just tree 3 of row 2, and save a check. Here the owner measures tree 1 again on the way.

```sh
woodlot plot check 2026 2 "3=38 1=45"
woodlot plot report
```
Row 1 is as it was, and the rest is now:
```text
Row 2
tree  2024  2025  2026
   1    33    39    45
   2    40    45    50
   3    27    33    38
   4    52    57    63
2025: walked the other way
2026: checked: tree 1 (was 44), tree 3 (was ?)

Girths are in cm. x stump, g gap, ? unmeasured, ! doubtful

No row needs walking again.
```
The other commands are:
```sh
woodlot plot compare                       # lists the trees on which the old reader differs
woodlot plot rewalk 2026 2 "63 38 50 44"   # saves row 2, walked again
woodlot plot add 2026 --replace "31 x 42 g 49/63 38 50 44"
```

legacy/tallybook.py is the old Python module. The command calls it to save and load the book, and for the old reader's side of `compare`. NOTES.md has the finer rules.

## Stumps and gaps that you walk past
After `20 x g 60`, the walk `25 65` shows 25, x, g and 65. A spot is known to be empty if its latest entry other than `?` and its last undoubted one are both `x` or `g`. When a walk gives such a spot no entry, and it has no placed check, that last undoubted entry is **carried over** into its cell, with no `!`, for as many years as you pass it. These keep their `?`:
- A spot that was given a `?` that you typed, in the walk or in a check.
- A row whose tally is empty that year.
- A spot in the stretch of a size that wasn't placed, settled or not, since that may be a seedling or a sprout there.
- A stump whose spot shows 30 cm or more the very next year, since a stump is never shown becoming a mature tree in a year.

`compare` gives what's carried over as new. But it isn't an entry, so **every other rule on this page takes that cell as `?`,** except that a sudden size there later gets a `!`. A check there is remarked on with `was ?`.

**A size that wasn't placed can make a missed tree of a stump or a gap.** If a walk's stretch has more unplaced sizes than spots that weren't known to be empty before it, none of its spots is known to be empty any longer. From that year until it gets an entry other than `?`, walked or checked, each is named as unmeasured, isn't carried over, and keeps its stretch from being settled. So `25 4 65` after `20 g g 60` names trees 2 and 3, and both need a check. A check that wasn't placed has no such effect.

## Checking single trees
Each pair of a check is a tree's number in the report, `=`, and one entry, with no space inside. Pairs come in any order, separated by spaces, commas or line breaks. `3=?` strikes out tree 3's entry. If a pair is malformed, is outside the row or names a tree twice, the message quotes it and nothing is saved.

- **The walk is placed just as it would be without that year's checks.** Then each checked tree shows its check, and the year's last remark says what the walk gave it. The doubts, the later years and `compare` go by what the table shows.
- A later check of a tree replaces the earlier. A later `rewalk` of that row and year, or `add --replace` of that year, cancels its checks.
- **To clear a `!` on a size that's right, measure it again.** A checked size is **confirmed** if it's within 2 cm of the size that the walk gave that tree, or of the check that it replaced. It then never gets a `!`.
- A check of 30 cm or more isn't placed if its spot shows a stump the year before, and the tree counts as unchecked. If the stump was the mistake, check that tree in the stump's year.
- A walk that may have been reversed doubts only its unchecked entries for that.
- Every entry that wasn't placed has a stretch, as an `x` does below. It's **settled** once that has a checked tree, and no unmeasured tree that may be standing. It's still listed as not placed, but is no reason to walk again, and a settled `x` doubts nothing.

## How much a tree may grow
A size is plausible if it's at most 2 cm below the tree's last one, since the tape may read short, and hasn't gained more than the limit for each year between. If the last one was doubted, it may follow from the last undoubted one instead. Any other size gets a `!`, unless it's confirmed. A tree is mature from 30 cm, and is never put on a spot that showed a stump last year.

Each walk of each row has its own limit, which applies to sprouts and seedlings too:
- Take each tree that shows a size this year, walked or checked, and whose latest earlier entry other than `?` is a size too, doubted or not. Its gain is the difference divided by the years between, rounded down.
- The middle gain is the median of these, or the lower of the two middle ones.
- **The limit is twice the middle gain, but at least 15 and at most 30 cm a year.** With fewer than two gains, it's 15.

A sprout or a seedling grows from nothing. For the `!`, it has only had the years since its stump or gap was last entered or carried over, which includes a year in which a passed stump shows `?` only because a mature size follows. A size that's too large for those years is **sudden**, unless it follows from a doubted size, and gets a `!` unless it's confirmed. So after `20 g 40 60`, `25 45 65`, `30 50 70` and `35 55 75`, the walk `40 60 60 80` gives tree 2 `!60`. That doesn't alter where the walk is placed, or whether it's complete.

A reversed walk that's plausible as it stands counts as complete, which is likelier under a high limit. It's read by position, and reported if it fits clearly better the other way.

## A stump that wasn't placed
After `20 45 45 70`, the `x` in `25 x 75` could be tree 2 or tree 3, so it's listed as not placed. If the next year's walk is `30 55 55 80`, both trees show `!55`, and the row is listed with `possible stump last year at trees 2, 3`. The rule is:
- Take the walk in the direction that the report gives it. An `x` that wasn't placed lies in a **stretch**: the spots strictly between those of the nearest placed entries before and after it. A placed `?` doesn't bound a stretch. Where there's no such entry, the stretch runs to that end of the row. It may have no spots, and then nothing is doubted.
- In the very next calendar year, count the stretch's spots that don't show a size of 30 cm or more. Leave out any known gap: a spot that's known to be empty after the `x`'s year and its checks, and whose last undoubted entry is `g`. A known stump still counts. **If they're fewer than its unplaced `x` entries, every size of 30 or more in the stretch gets a `!`,** unless it's confirmed or the `x` entries are settled.
- Those sizes stay at their trees, and later years treat them as any other doubted size.

The report can't know which tree was the stump, so **this can doubt a standing tree too.** An unplaced `g` rules nothing out.

## Limits
- **A `?` typed at a known gap or stump just passes the spot.** So `25 ? 65` after `20 g 60` isn't a reason to walk again, even if you meant a seedling that you didn't measure. Each such year is also a year for a seedling to grow in, before it gets a `!`.
- **A second reversed walk in a row may follow from the doubted one, and then isn't reported.** After `30 32 34 36`, `42 40 38 36` is reported as perhaps reversed, but `48 46 44 42` the next year isn't.
- **Skips and reversals are lined up only in rows that gain up to 24 cm a year.** In a faster row they're likelier to put a size on a wrong tree.
- **A size whose stretch has no spots can't be settled,** as with the 140 in `25 50 75 140` after `20 45 70`. Only a `rewalk` or `add --replace` clears it.
- **A faultless walk can be turned round, with a remark but no `!`.** It's rare, and takes a tree just over the limit, as in `49 43 30 39 37` after `33 26 22 36 33`, or a gap left out among trees that are alike.
- **In an uneven row, leaving out a stump or a gap can move sizes,** as `27 36 57 43` does after `x 25 36 43 30`. Beside a mistyped size, so can a `?` that fits the next tree too, as in `21 ? 35 310` after `18 g 25 32`. Typing the `x` or `g` is safest.
- **The tree that's named may not be the one that you missed.** That one can have its neighbour's size or `x`, and keeps it when you check the named tree. After `20 40 44 70` and `25 49 75`, checking `2=49` leaves 49 on tree 3 too, and clears the row.
- **A `?` that could be either of two empty spots goes to the first,** and the other is carried over.
- **A felled row that you don't walk is never listed,** though its stumps may have sprouted.
- **Running the same check twice confirms it,** even if it's a slip.
- **A decimal comma makes two entries,** so `25,5` can put a seedling of 5 in a gap.
- **If tallies.txt is a link, a save replaces the link,** and the file that it led to gets no more walks.

## What's proved
These hold for any book, whenever the command gives an answer. That it never crashes isn't proved. A walk is **complete** if it has a plausible entry for every spot. Any other is **imperfect**, even one that only leaves out known gaps and stumps, and **it isn't proved that an imperfect walk's entries reach the right trees.**

**Each row's history,** in which a stump or a gap that's carried over counts as `?`
- It has every walk that was loaded for the row, under its year, with all of its entries and checks. A row is refused only if one of its tallies can't be read.
- A walk's entry belongs to at most one tree, and its matches never cross within a row. Each entry is given to a tree or else counts as not placed.
- A year's checks have no part in placing its walk. A tree shows the latest check that names it, unless that's 30 cm or more on last year's stump. Any other tree shows what the walk gave it.
- A spot that shows a stump in one year never shows a tree of 30 cm or more in the next, checked or not.
- If last year's unplaced stumps can't all fit in their stretch and aren't settled, every size of 30 cm or more there gets a `!` or is confirmed. Any spot without such a size counts as room for a stump, unless it's a known gap.
- A tree's size is always one of the entries or checks for that row and year. A tree that was given neither is unmeasured.
- A complete walk is read by position, in fast rows too, and whether or not it has possible stumps.
- Implausible sizes, sudden ones and possible stumps get a `!`, unless they're confirmed. So does every unchecked size, `x` and `g` of a complete walk that may have been reversed. Nothing else gets one.
- An unmeasured spot counts as a missed tree, unless it's still known to be empty after that walk.

"Plausible", "sudden", "known to be empty", "confirmed", "settled", "stretch" and "possible stump" mean what they do in the sections above, and src/rules.stet defines them for the proofs. src/harms.stet also proves these, in plain numbers:
- If every spot had a size on the last walk, and each has gained 0 to 15 cm a year, a walk of them all in the usual direction puts each size on its own tree.
- If a tree had an undoubted size on the last walk, a new one that's over 2 cm less, or over 30 cm a year more, gets a `!` or is confirmed.
- If the last walk shows an undoubted `x` or `g` at a spot, entered or carried over, a size there of over 30 cm a year gets a `!` or is confirmed. So it does after a passed stump that keeps its `?` for that size.
- If every spot where an unplaced, unsettled `x` could have stood shows `g` that year or a size of 30 cm or more the next, each of those sizes gets a `!` or is confirmed.
- If an unplaced size can only have stood at known stumps or gaps, each of them is a missed tree, and shows `?`, until it gets an entry.
- A check that repeats the walk's size always clears its `!`, and nothing is confirmed or settled without a check.

**The report**
- `report` covers every row that was loaded. Each row's table has a cell for every tree and walk, which holds what the history has there, or the stump or gap that's carried over by the rules above.
- Carrying over only turns a `?` into an `x` or a `g`, with no `!`. It never does so at a missed tree, such as one whose latest entry is a size, doubted or not. If an unplaced size had room at another spot of its stretch, the stumps and gaps there can be carried over again the next year.
- No `x` in a table, even one that's carried over, has a size of 30 cm or more in the next year.
- Every entry that was given to no tree is listed as not placed, under its row and year, and no other is. Every walk that's read against the usual direction has a remark that says so.
- Every tree with a check is listed in its year's last remark, in order of their numbers, with what the walk gave it or else with the check that wasn't placed.
- A row is listed to walk again just when its latest year has a missed tree, a doubt, an unplaced size that isn't settled, or an unplaced check.

**Saving**
- An `add` or a `rewalk` that succeeds has handed its tally to the Python module as it was typed, and Python reported no error. A tally that can't be read is never handed over, and `add` asks to replace a walk only with `--replace`.
- `add` never hands over a year after the one that it read from the calendar.
- A `check` that succeeds has handed it the year, the row and the pairs as they were typed, and Python reported no error.
- An `init` that succeeds has handed it the numbers of spots as they were typed.
- `report` and `compare` never ask it to save.

## What's only tested
The proofs take on trust what Python loads, and the entries that the parser finds in it. Three things are checked as the command runs: that the years are in order, that each pair's tree is in its row, and that no row has over 5000 spots. These are only tested:
- **Parsing,** against the Python parser.
- **All of the Python.** That includes reading pairs, refusing bad ones and cancelling checks. Drawn adds, replacements, rewalks and checks are compared with a plain model. Saving is tried with several commands at once, with a failure at each sync and at the rename, and for the order of those, but not with a real power cut.
- **That a book with a row of over 5000 spots is refused** and left as it is, which the Python does.
- **That the old reader reads by position,** and so agrees on complete walks, and what `compare` lists.
- **Which reasons are given for walking a row again, and which trees they name.**
- **Printing the cells as a table,** which a library does. The printed reports of drawn books are read back, and each typed entry and each tree's latest check is found in them.
- **That a book without checks reads as it did before there were any,** but for the rules on known stumps and gaps.
- **Reading the present year** from the computer's clock and time zone, and that `add` accepts that year.
- **Whether a complete walk may have been reversed,** and where the entries of an imperfect walk go and which way it went. The proofs would still hold if none of those entries were placed, or if a skipped tree were given its neighbour's size, `x` or `g`. So it's only tested that a possible stump or a sudden size keeps its place in an imperfect walk too. It's proved that the search finds no entry a better fit for a spot than `?`, but only tested that a `?` at a known gap or stump then stays there.

**Which tree was skipped is a judgement, and can be wrong.** The search is tested against trying every alignment of short rows, and on drawn rows whose trees all gain the same, where a skip must never put a size on a wrong tree. It's scored on simulated rows of 20, in which 5% of trees are skipped and 20% of walks are reversed:

| Trees in a row | Typical gain, in cm a year | Sizes on the right tree | Not placed | On a wrong tree |
|-|-|-|-|-|
| varied (girths spread by 8 cm) | 3 to 9 | 90% | 10% | 0.2% |
| | 11 to 17 | 90% | 10% | 0.2% |
| | 18 to 24 | 90% | 10% | 0.2% |
| nearly alike (1 cm) | 3 to 9 | 52% | 45% | 2.2% |
| | 11 to 17 | 51% | 46% | 2.5% |
| | 18 to 24 | 51% | 46% | 2.5% |

Short rows do worse, since they give less to go on. So where trees are alike or rows are short, keep to the usual direction, type every stump and gap, and type `?` for any tree that you pass. A report on 1,000 trees over 15 years takes under half a second. Time and memory grow with the square of a row's length, and one imperfect walk of a row of 5,000 takes several seconds and 400 MB.
