#!/bin/sh
# Checks single trees through the built program and the real Python module.
set -eu
. "$(dirname "$0")/helpers.sh"

woodlot --help
grep -q '^  check YEAR ROW PAIRS ' out

woodlot plot init 5 4
woodlot plot add 2024 '20 45 31 g 38/52 27 40 33'
woodlot plot add 2025 '26 x 36 43/39 45 33 57'
woodlot plot add 2026 '31 x 42 g 49/63 50 44'
cp plot/tallies.txt before

expect_refusal 1 "there's no walk for 2027" plot check 2027 2 '3=38'
expect_refusal 1 "there's no row 3" plot check 2026 3 '3=38'
expect_refusal 1 "there's no row -1" plot check 2026 -1 '3=38'
expect_refusal 1 "at least one pair" plot check 2026 2 ''
expect_refusal 1 "there's no book in that folder" other check 2026 2 '3=38'
expect_refusal 1 "'-1=38'" plot check 2026 2 '-1=38'
for pair in 5=38 0=38 2=91 38 3= 3=38x 3=38.5 3=9223372036854775808; do
  expect_refusal 1 "'$pair'" plot check 2026 2 "2=90 $pair"
done
cmp before plot/tallies.txt

woodlot plot check 2026 2 '3=38,1=45'
test ! -s out
test ! -s err
echo '2026 row 2 check: 3=38,1=45' | cat before - | diff - plot/tallies.txt

woodlot plot report
diff - out <<'END'
Row 1
tree  2024  2025  2026
   1    20    26    31
   2    45     x     x
   3    31    36    42
   4     g     g     g
   5    38    43    49

Row 2
tree  2024  2025  2026
   1    33    39    45
   2    40    45    50
   3    27    33    38
   4    52    57    63
2025: walked the other way
2026: checked: tree 1 (was 44), tree 3 (was ?)

Girths are in cm. x stump, g gap, ? unmeasured, ! doubtful

No row needs walking again.
END

woodlot plot compare
diff - out <<'END'
row  year  tree  old  new
  1  2025     4   43    g
  1  2025     5    ?   43
  2  2025     1   57   39
  2  2025     2   33   45
  2  2025     3   45   33
  2  2025     4   39   57
  2  2026     1    ?   45
  2  2026     2   44   50
  2  2026     3   50   38
END

# A bad check line stops every command, as any damaged line does.
echo '2026 row 2 check: 5=38' >> plot/tallies.txt
for command in report compare 'add 2027 /' 'rewalk 2026 2 63' 'check 2026 2 1=45'; do
  expect_refusal 1 "tallies.txt, line 6: '5=38'" plot $command
done

# A later walk cancels the checks of its rows in its year, and no others.
cat > plot/tallies.txt <<'END'
rows 3 3
2024: 20 45 70/70 45 20
2024 row 1 check: 1=21
2025: 25 ? 75/75 ? 25
2025 row 1 check: 2=50
2025 row 2 check: 2=50
2025 row 2: 76 ? 26
2026: 30 ? 80/80 ? 30
2026 row 1 check: 2=55
2026: 31 ? 81/81 ? 31
2026 row 2 check: 2=X
END
woodlot plot report
diff - out <<'END'
Row 1
tree  2024  2025  2026
   1    21    25    31
   2    45    50     ?
   3    70    75    81
2024: checked: tree 1 (was 20)
2025: checked: tree 2 (was ?)

Row 2
tree  2024  2025  2026
   1    20    26    31
   2    45     ?     x
   3    70    76    81
2026: checked: tree 2 (was ?)

Girths are in cm. x stump, g gap, ? unmeasured, ! doubtful

Worth walking again:
  row 1: tree 2 unmeasured
END

# Two measurements that agree clear a !, and a check is never doubted for a reversal.
cat > plot/tallies.txt <<'END'
rows 4 4 4 4 4
2024: 20 43 60 35/35 60 43 20/20 43 60 35/35 60 43 20/30 32 34 36
2025: 25 39 66 41/41 66 39 25/25 ? 66 41/41 66 84 25/42 40 38 36
2025 row 1 check: 2=37
2025 row 2 check: 2=36
2025 row 3 check: 2=37
2025 row 3 check: 2=39
2025 row 4 check: 2=48
2025 row 5 check: 1=36
END
woodlot plot report
diff - out <<'END'
Row 1
tree  2024  2025
   1    20    25
   2    43    37
   3    60    66
   4    35    41
2025: checked: tree 2 (was 39)

Row 2
tree  2024  2025
   1    20    25
   2    43   !36
   3    60    66
   4    35    41
2025: checked: tree 2 (was 39)

Row 3
tree  2024  2025
   1    20    25
   2    43    39
   3    60    66
   4    35    41
2025: checked: tree 2 (was ?)

Row 4
tree  2024  2025
   1    20    25
   2    43    48
   3    60    66
   4    35    41
2025: checked: tree 2 (was 84)

Row 5
tree  2024  2025
   1    30    36
   2    32   !40
   3    34   !38
   4    36   !36
2025: checked: tree 1 (was 42)

Girths are in cm. x stump, g gap, ? unmeasured, ! doubtful

Worth walking again:
  row 2: unlikely growth at tree 2
  row 5: may have been walked the other way
END

# No check puts a mature tree on a stump, but checks can make or unmake a stump.
cat > plot/tallies.txt <<'END'
rows 3 3 3 4 4
2024: 20 45 70/70 45 20/20 45 70/70 45 45 20/20 45 45 70
2025: 25 x 75/75 x 25/25 50 75/75 x 25/25 x 75
2025 row 5 check: 2=50 3=50
2026: 30 ? 80/80 ? 30/30 55 80/80 55 55 30/30 55 55 80
2026 row 1 check: 2=55
2026 row 2 check: 2=55
2025 row 2 check: 2=?
2025 row 3 check: 2=x
2026 row 4 check: 2=55
END
woodlot plot report
diff - out <<'END'
Row 1
tree  2024  2025  2026
   1    20    25    30
   2    45     x     ?
   3    70    75    80
2026: checked: tree 2 (55 not placed)

Row 2
tree  2024  2025  2026
   1    20    25    30
   2    45     ?    55
   3    70    75    80
2025: checked: tree 2 (was x)
2026: checked: tree 2 (was ?)

Row 3
tree  2024  2025  2026
   1    20    25    30
   2    45     x     ?
   3    70    75    80
2025: checked: tree 2 (was 50)
2026: not placed: 55 (entry 2)

Row 4
tree  2024  2025  2026
   1    20    25    30
   2    45     ?    55
   3    45     ?   !55
   4    70    75    80
2025: not placed: x (entry 2)
2026: checked: tree 2 (was 55)

Row 5
tree  2024  2025  2026
   1    20    25    30
   2    45    50    55
   3    45    50    55
   4    70    75    80
2025: not placed: x (entry 2)
2025: checked: tree 2 (was ?), tree 3 (was ?)

Girths are in cm. x stump, g gap, ? unmeasured, ! doubtful

Worth walking again:
  row 1: 1 size not placed
  row 3: tree 2 unmeasured; 1 size not placed
  row 4: possible stump last year at tree 3
END
