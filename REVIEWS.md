# Reviews
Each describes the program at the commit that it names. README.md has the limits that still stand.

## 2027-01-09, second review, at f9666dd
**One bug found.** Walks are of row 1, in successive years.

### Bug: a `?` at a known gap or stump can put the walk's sizes on the wrong trees
README.md says that such a `?` "just passes the spot". Each walk below has an entry for every spot, in the usual direction. Each is read rightly if the `g` or `x` is typed in place of the `?`, and also if it's left out.

| First walk | Second walk | Right answer | What the program shows |
|-|-|-|-|
| `20 40 g` | `25 58 ?` | `25 !58 ?` | `? !58 !25`, "walked the other way" |
| `18 g 25 28` | `21 ? 32 310` | `21 ? 32 !310` | `21 g ? 32`, with 310 not placed |
| `22 20 27 x x` | `28 27 42 ? ?` | `28 27 42 ? ?`, with no row listed | `!28 !27 !42 ? ?`, "may have been walked the other way" |

- In the first, tree 1's plausible 25 is moved into the gap, where it's implausible. The 58 is doubted either way, so reversing it explains nothing. NOTES.md has such a walk read by position unless another way is clearly better. The gap then counts as a tree: after `30 63` the next year, it's listed as unmeasured.
- In the second, tree 3's 32 is on tree 4 with no `!`, and you're sent back to tree 3. Checking `3=32` leaves 32 on both trees, and the row is still listed for the 310.
- The third is a complete walk. The other way round, it would have two trees unmeasured, and 27 and 28 cm on last year's stumps. NOTES.md says that a known stump that's passed with a `?` isn't a reason to walk again.

It isn't only short rows. I drew 10,000 rows of 20 spots, a quarter of them gaps or stumps, that gained 3 to 9 cm and had one size typed ten times too large. With `?` at the empty spots, 211 had a size on a wrong tree. With `g` and `x` typed, or left out, none did.

### Tried
The first review took each walk's placing as given, so this one looked mostly at that, in a release built as README.md says.
- 12,000 drawn rows over eight years of felling, sprouting and replanting, whose true sizes were known. Each was walked without a mistake in three ways: with its empty spots typed, passed with `?`, and left out.
- 20,000 careless walks, each followed by checks of just the trees that the report named.
- 20,000 drawn rows, which read the same as odd and as even rows, and with their years moved. Adding a later year changed only the carried `x` of the open question in NOTES.md.
- Every first walk of up to 6 entries, from two sizes, `x` and `?`, on up to 4 spots. All followed NOTES.md.
- Odd folder names and arguments, a linked or moved program, Python files in the book's folder, and an empty environment. A folder name with a line break or invalid UTF-8 is refused.
- 400 saves with a kill at a drawn moment, and four signals while waiting for the lock. No book was damaged, and no finished save was lost. Under `ulimit -f 12`, a long `add` panics in the call to Python, and leaves the book as it was.
- 20,000 rows, 200,000 spots, 100,000 checks and 3000 years, each in under 3 seconds. The slowest single walk that I found, for a row of 5000, took 12 seconds.

### For the owner to decide
These follow the written rules, and are in addition to the first review's. The worst is first.

1. **One tree just over the limit can get a faultless walk turned round, even with every spot typed.** After `33 26 22 36 33`, the walk `49 43 30 39 37` shows `37 39 30 43 49`, with the remark "walked the other way", but no `!` and no row listed. Of 20,000 such walks of 4 to 10 spots that gained 3 to 18 cm, 7 had a size on a wrong tree. Should a row that's read as reversed be listed?
2. **A check can show that the walk was misplaced, and still clear the row.** After `20 40 44 70`, say tree 2 is 49 and you miss tree 3. `25 49 75` gives the 49 to tree 3 and sends you to tree 2. Checking `2=49` shows a plain 49 on both, and no row is listed, though tree 3 was never measured. About 1 in 100 listed rows were cleared with a wrong cell left in them.
3. **A year far in the future is accepted, and hides the doubts.** After `20 40 60` in 2025 and `25 65` in 2026, typing 2072 for 2027 with `30 500 70` shows a plain 500, and no row is listed. Should `add` refuse a year that hasn't come?
4. **A felled row that you don't walk is never listed.** After `40 45 50` and `x x x`, an empty tally gives "No row needs walking again", though the stumps may have sprouted.
5. **"1 size not placed" doesn't say which trees to check.** After `20 g g 60`, the seedling in `25 4 65`, `30 9 70` and `35 14 75` is unplaced every year, and no tree is named. About 1 in 9 listed rows still had this reason after every named tree was checked.
6. **In an uneven row, leaving out a stump can move plausible sizes.** After `x 25 36 43 30`, the walk `27 36 57 43` shows `!27 36 ? 57 43`, and is listed. With the `x` typed, it's right. This is the first review's third point, without the reversal.
7. **A `?` that could be either of two empty spots goes to the first.** After `20 g x 60`, `25 ? 65` shows `25 ? x 65`, even if the `?` was for a sprout on the stump.

## 2027-01-09, at 0d0d5ea
**No bug found.**

Tried, all through the built program:
- 12,000 drawn rows of six years, with skips, reversals, typing slips and checks, against a separate model written from README.md and the tickets. Given where each walk was placed, the carried cells, doubts, checks, reasons to walk again and `compare` all agreed. The model stopped early on 52 rows, where the report doesn't show which spot got a `?`, `x` or `g`.
- 44,500 drawn rows whose true sizes were known, to see where imperfect walks go.
- Odd text, the largest sizes, a pasted report, and books that were cut short, damaged, linked, read-only or inside another.
- 120 commands at once, a save that waited 39 seconds for the lock, and output to a full disk.
- Rows of 5000, and 30,000 spots over 20 years, which took 10 seconds.

### For the owner to decide
Each of these follows a rule or a limit that's written down, but could hurt. The worst is first. Walks are of row 1, in successive years.

1. **A gap beside an unplaced stump lets it grow back unnoticed.** After `20 g 45 45 70`, `25 x 75` and `30 55 55 80`, trees 3 and 4 show a plain 55, and no row needs walking again. Without the gap, both get a `!`. The rule counts the gap as room for the stump, though the table shows `g` there every year. Should a known gap count as room?
2. **The longer you pass a gap, the larger the tree that can appear in it.** After `20 g 40 60`, `25 45 65`, `30 50 70` and `35 55 75`, a size typed twice in `40 60 60 80` gives tree 2 `g g g g 60`, with no `!` and no row listed. Had each `g` been typed, it would be `!60`. Stumps do the same. Should growth count from the last carried cell?
3. **Leaving out a gap can get a faultless walk turned round.** After `30 32 g 34 36`, the walk `41 39 37 36` shows `36 37 g 39 41`, with the remark "walked the other way", but no `!` and no row listed. With the `g` typed, the sizes stay in place and the row is listed. It happened to 2 of 1500 faultless rows of 20 trees of 28 to 32 cm that gained 3 to 9 cm, and to none of 4500 rows of 20 to 50 cm. NOTES.md says that the usual direction stands where the sizes fit either way, and here they're plausible both ways. Should a walk that leaves out only known gaps and stumps count as complete?
4. **A tree whose size wasn't placed is written off if you then miss it.** After `20 x 60`, `25 45 65` and `30 70`, where the `x` was the slip, tree 2 shows `x ? x`, and no row is listed. So does a seedling: after `20 g g 60`, `25 4 65` and `30 70`, both spots are `g` again. Checking just `2=g` in the second year also clears that row, though nobody has looked at spot 3.
5. **A missed tree can be given its neighbour's `x`.** After `20 54 50 60 80`, say tree 2 is 57, tree 3 is felled and tree 4 is missed. `27 57 x 87` shows `27 ? 57 x 87`, and sends you back to tree 2 alone. No reader could be sure here, but rule 12 in NOTES.md has no exception for it. It holds only of what's carried over.
6. **Running a check twice confirms it.** After `20 40 60` and `25 65`, the slip `2=450` shows `!450`. Repeat the command, and it's a plain 450 with no row listed.
7. **A decimal comma makes two trees.** After `20 g 60`, `25,5 65` puts a seedling of 5 in the gap, with no warning. A decimal point is refused.
8. **A row of 5000 is slow if you leave its gaps out.** With 11% gaps and 15 years of faultless walks, each report takes 87 seconds.
9. **If tallies.txt is a link, a save replaces the link.** The file that it pointed to silently stops getting walks, as does a hard link. A link that leads out of the folder is refused.

The limits that you've already accepted are as README.md gives them. The worst of them is the second reversed walk, which leaves every size on a wrong tree with no row listed.
