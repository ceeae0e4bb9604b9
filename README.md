# Woodlot
Woodlot keeps the trunk sizes from your yearly walk of a woodlot, and prints each tree's history and the rows that are worth walking again. It replaces an old Python reader that goes by position, so that one skipped tree shifts the rest of its row. Woodlot lines each walk up with earlier years, despite skipped trees, stumps and rows that were walked the wrong way.

Build it with `stet release -o out/woodlot`, which needs Python 3.11 or later, and put out/ on your PATH.

## Using it
Walk up row 1, down row 2, and so on, and type a slash between rows. A number is a girth in whole centimetres, `x` is a stump, `g` is a gap, and `?` is a tree that you didn't measure. Leave a row empty if you didn't walk it, as in `31 28//40 38`. The first walk of a row needs an entry for every planting spot. After that, you can leave out the gaps and stumps that are already known.

This example starts a book in the folder plot, for rows of 5 and 4 spots. In 2025 you pass the gap in row 1 and walk row 2 the wrong way, and in 2026 you miss a tree.

```sh
woodlot plot init 5 4
woodlot plot add 2024 "20 45 31 g 38/52 27 40 33"
woodlot plot add 2025 "26 x 36 43/39 45 33 57"
woodlot plot add 2026 "31 x 42 g 49/63 50 44"
woodlot plot report
```
```text
Row 1
tree  2024  2025  2026
   1    20    26    31
   2    45     x     x
   3    31    36    42
   4     g     g     g
   5    38    43    49

Row 2
tree  2024  2025  2026
   1    33    39    44
   2    40    45    50
   3    27    33     ?
   4    52    57    63
2025: walked the other way

Girths are in cm. x stump, g gap, ? unmeasured, ! doubtful

Worth walking again:
  row 2: tree 3 unmeasured
```
To clear that, go back to just tree 3 of row 2, and save a check, which gives a tree's number, `=` and its entry. Here you measure tree 1 again on the way.

```sh
woodlot plot check 2026 2 "3=38 1=45"
woodlot plot report
```
Row 1 is as it was, and the rest is now:
```text
Row 2
tree  2024  2025  2026
   1    33    39    45
   2    40    45    50
   3    27    33    38
   4    52    57    63
2025: walked the other way
2026: checked: tree 1 (was 44), tree 3 (was ?)

Girths are in cm. x stump, g gap, ? unmeasured, ! doubtful

No row needs walking again.
```
Trees are numbered from the end where row 1 begins. An entry that can't be given to one tree is listed under its row as not placed. A `!` marks an entry that's in doubt, usually because the tree shrank or grew too fast. If the size is right, measure the tree again and check it, and the `!` goes. If a stump was entered by mistake, check that tree in the stump's year.

There are three more things that you can do:
```sh
woodlot plot compare                                      # lists where the old reader differs
woodlot plot rewalk 2026 2 "63 38 50 44"                  # saves row 2, walked again
woodlot plot add 2026 --replace "31 x 42 g 49/63 38 50 44"   # replaces a whole year
```

The book is the text file plot/tallies.txt, and you can mend a wrong year or a wrong number of spots by editing it. The old Python module, legacy/tallybook.py, still saves and loads it. NOTES.md has the finer rules.

## Limits
**Which tree was skipped is a judgement, and can be wrong.** These are the scores on simulated rows of 20, in which 5% of trees are skipped and 20% of walks are reversed:

| Trees in a row | Typical gain, in cm a year | Sizes on the right tree | Not placed | On a wrong tree |
|-|-|-|-|-|
| varied (girths spread by 8 cm) | 3 to 9 | 90% | 10% | 0.2% |
| | 11 to 17 | 90% | 10% | 0.2% |
| | 18 to 24 | 90% | 10% | 0.2% |
| nearly alike (1 cm) | 3 to 9 | 52% | 45% | 2.2% |
| | 11 to 17 | 51% | 46% | 2.5% |
| | 18 to 24 | 51% | 46% | 2.5% |

Short rows do worse, since they give less to go on. So where trees are alike or rows are short, keep to the usual direction, type every stump and gap, and type `?` for any tree that you pass.

A size can end up on the wrong tree in these ways too:
- **The tree that's named may not be the one that you missed.** That one can have its neighbour's size or `x`, and keeps it when you check the named tree. After `20 40 44 70` and `25 49 75`, checking `2=49` leaves 49 on tree 3 too, and clears the row.
- **In an uneven row, leaving out a stump or a gap can move sizes,** as `27 36 57 43` does after `x 25 36 43 30`. Beside a mistyped size, so can a `?` that fits the next tree too, as in `21 ? 35 310` after `18 g 25 32`. Typing the `x` or `g` is safest.
- **A faultless walk can be turned round, with a remark but no `!`.** It's rare, and takes a tree that grew just over the limit, as in `49 43 30 39 37` after `33 26 22 36 33`, or a gap left out among trees that are alike.
- **A second reversed walk in a row may follow from the doubted one, and then isn't reported.** After `30 32 34 36`, `42 40 38 36` is reported as perhaps reversed, but `48 46 44 42` the next year isn't.
- **Skips and reversals are lined up only in rows that gain up to 24 cm a year.** In a faster row they're likelier to put a size on a wrong tree.
- **A decimal comma makes two entries,** so `25,5` can put a seedling of 5 in a gap.

The report can also say too little or too much:
- **A `?` typed at a known gap or stump just passes the spot.** So `25 ? 65` after `20 g 60` isn't a reason to walk again, even if you meant a seedling that you didn't measure. Each such year is also a year for a seedling to grow in, before it gets a `!`.
- **A `?` that could be either of two empty spots goes to the first,** and the other shows its `x` or `g`.
- **A felled row that you don't walk is never listed,** though its stumps may have sprouted.
- **Running the same check twice confirms it,** even if it's a slip.
- **A stump that wasn't placed can bring a standing tree a `!`.** After `20 45 45 70`, the `x` in `25 x 75` could be tree 2 or tree 3, so `30 55 55 80` the next year doubts both.
- **No check can clear a size that has no spot to stand at,** such as the 140 in `25 50 75 140` after `20 45 70`. Only a `rewalk` or `add --replace` does.

If tallies.txt is a link, a save replaces the link, and the file that it led to gets no more walks.

A row may have at most 5000 spots. A report on 1,000 trees over 15 years takes under half a second. Time and memory grow with the square of a row's length, so one walk of a row of 5000 that skips a tree takes several seconds and 400 MB.

## What's proved
These hold for any book, whenever the command gives an answer. That it never crashes isn't proved. NOTES.md defines the terms, src/rules.stet states them for the proofs, and src/harms.stet proves some more cases in plain numbers.

- **Nothing is lost or invented.** The report has every row and walk that was loaded. Each entry is given to at most one tree, in the order that you walked, or else is listed as not placed. Every size in a table is one that you typed for that row and year.
- **A complete walk is read by position.** That's a walk with a plausible entry for every spot. For example, a walk of every tree in the usual direction is read rightly if each spot had a size last time, and has gained 0 to 15 cm a year.
- **No stump in a table is a tree of 30 cm or more the next year.**
- **A check reaches the tree that you named, and moves no other entry of that year.** The tree shows its latest check, unless that's 30 cm or more on last year's stump. Every checked tree is listed in a remark, and a check that repeats the walk's size always clears its `!`.
- **Just the entries that the rules doubt get a `!`.** Those are implausible sizes, sudden ones and possible stumps, unless a check has confirmed them, and the unchecked sizes, stumps and gaps of a complete walk that may have been reversed. For example, a size is marked or confirmed if it's over 2 cm below its tree's undoubted size on the last walk, or over 30 cm a year above it.
- **A stump or a gap is carried over just where the rules say.** That only turns a `?` into an `x` or a `g`, and never at a spot whose latest entry is a size. If an unplaced size can only have stood at known stumps or gaps, each of them shows `?` and counts as a missed tree until it gets an entry.
- **The right rows are listed to walk again.** A row is listed just when its latest year has a missed tree, a `!`, an unplaced size that checks haven't settled, or an unplaced check. A walk that's read against the usual direction always has a remark that says so.
- **What you typed is handed to Python to be saved.** When `init`, `add`, `rewalk` or `check` succeeds, Python got it as it was typed and reported no error. It's never asked to save a tally that can't be read, and `add` never gives it a year after the one that was read from the calendar, or asks to replace a walk without `--replace`. `report` and `compare` never ask it to save.

## What's only tested
- **It isn't proved that the entries of an imperfect walk reach the right trees.** Any walk that isn't complete is imperfect, even one that only leaves out known gaps and stumps. The proofs would still hold if none of its entries were placed, or if a skipped tree were given its neighbour's size, `x` or `g`. The search is tested against trying every alignment of short rows, on drawn rows whose trees all gain the same, and on the simulated rows above.
- **Which way a walk went is only tested,** and so is whether a complete one may have been reversed.
- **All of the Python is only tested,** and the proofs take what it loads on trust. That includes reading pairs, cancelling checks, refusing a book with a row that's too long, and the old reader. Saving is compared with a plain model, and is tried with several commands at once and with a failure at each sync and at the rename, but not with a real power cut.
- **Reading a tally is tested** against the Python parser.
- **Some of the output is only tested:** which reasons are given for walking a row again, which trees they name, how the cells are laid out as a table, and what `compare` lists. The printed reports of drawn books are read back and compared with what was typed.
- **Reading the present year** from the computer's clock and time zone is only tested, and so is that `add` accepts that year.

Three things are checked each time that a book is loaded: that the years are in order, that each check's tree is in its row, and that no row has over 5000 spots.
