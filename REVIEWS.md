# Reviews

## 2027-01-09, at 0d0d5ea
**No bug found.**

Tried, all through the built program:
- 12,000 drawn rows of six years, with skips, reversals, typing slips and checks, against a separate model written from README.md and the tickets. Given where each walk was placed, the carried cells, doubts, checks, reasons to walk again and `compare` all agreed. The model stopped early on 52 rows, where the report doesn't show which spot got a `?`, `x` or `g`.
- 44,500 drawn rows whose true sizes were known, to see where imperfect walks go.
- Odd text, the largest sizes, a pasted report, and books that were cut short, damaged, linked, read-only or inside another.
- 120 commands at once, a save that waited 39 seconds for the lock, and output to a full disk.
- Rows of 5000, and 30,000 spots over 20 years, which took 10 seconds.

### For the owner to decide
Each of these follows a rule or a limit that's written down, but could hurt. The worst is first. Walks are of row 1, in successive years.

1. **A gap beside an unplaced stump lets it grow back unnoticed.** After `20 g 45 45 70`, `25 x 75` and `30 55 55 80`, trees 3 and 4 show a plain 55, and no row needs walking again. Without the gap, both get a `!`. The rule counts the gap as room for the stump, though the table shows `g` there every year. Should a known gap count as room?
2. **The longer you pass a gap, the larger the tree that can appear in it.** After `20 g 40 60`, `25 45 65`, `30 50 70` and `35 55 75`, a size typed twice in `40 60 60 80` gives tree 2 `g g g g 60`, with no `!` and no row listed. Had each `g` been typed, it would be `!60`. Stumps do the same. Should growth count from the last carried cell?
3. **Leaving out a gap can get a faultless walk turned round.** After `30 32 g 34 36`, the walk `41 39 37 36` shows `36 37 g 39 41`, with the remark "walked the other way", but no `!` and no row listed. With the `g` typed, the sizes stay in place and the row is listed. It happened to 2 of 1500 faultless rows of 20 trees of 28 to 32 cm that gained 3 to 9 cm, and to none of 4500 rows of 20 to 50 cm. NOTES.md says that the usual direction stands where the sizes fit either way, and here they're plausible both ways. Should a walk that leaves out only known gaps and stumps count as complete?
4. **A tree whose size wasn't placed is written off if you then miss it.** After `20 x 60`, `25 45 65` and `30 70`, where the `x` was the slip, tree 2 shows `x ? x`, and no row is listed. So does a seedling: after `20 g g 60`, `25 4 65` and `30 70`, both spots are `g` again. Checking just `2=g` in the second year also clears that row, though nobody has looked at spot 3.
5. **A missed tree can be given its neighbour's `x`.** After `20 54 50 60 80`, say tree 2 is 57, tree 3 is felled and tree 4 is missed. `27 57 x 87` shows `27 ? 57 x 87`, and sends you back to tree 2 alone. No reader could be sure here, but rule 12 in NOTES.md has no exception for it. It holds only of what's carried over.
6. **Running a check twice confirms it.** After `20 40 60` and `25 65`, the slip `2=450` shows `!450`. Repeat the command, and it's a plain 450 with no row listed.
7. **A decimal comma makes two trees.** After `20 g 60`, `25,5 65` puts a seedling of 5 in the gap, with no warning. A decimal point is refused.
8. **A row of 5000 is slow if you leave its gaps out.** With 11% gaps and 15 years of faultless walks, each report takes 87 seconds.
9. **If tallies.txt is a link, a save replaces the link.** The file that it pointed to silently stops getting walks, as does a hard link. A link that leads out of the folder is refused.

The limits that you've already accepted are as README.md gives them. The worst of them is the second reversed walk, which leaves every size on a wrong tree with no row listed.
