#!/bin/sh
# Reads a saved book through the built program and the real Python module.
set -eu
. "$(dirname "$0")/helpers.sh"

# Years may be added in any order, and a row that's walked again takes the place of the first try.
woodlot lot init 3 2
woodlot lot add 2025 '25 x 65/45'
woodlot lot add 2024 '20 40 60/40 g'
woodlot lot rewalk 2025 2 '45 g'
woodlot lot report
diff - out <<'END'
Row 1
tree  2024  2025
   1    20    25
   2    40     x
   3    60    65

Row 2
tree  2024  2025
   1     g     g
   2    40    45

Girths are in cm. x stump, g gap, ? unmeasured, ! doubtful

No row needs walking again.
END

woodlot lot compare
echo 'The old reader agrees on every tree.' | diff - out
woodlot lot add 2026 '30 70/50 g'
woodlot lot compare
diff - out <<'END'
row  year  tree  old  new
  1  2026     2   70    x
  1  2026     3    ?   70
END

# A new book has nothing to report.
mkdir plot
echo 'rows 3 2' > plot/tallies.txt
woodlot plot report
echo 'No walks are saved yet.' | diff - out

# A short first walk isn't placed, a row may be left unwalked, and a size of 0 isn't a gap.
cat > plot/tallies.txt <<'END'
rows 3 3 3
2024: 20 45/70 45 20/20 g 60
2025: 25 50 75//25 0 65
END
woodlot plot report
diff - out <<'END'
Row 1
tree  2024  2025
   1     ?    25
   2     ?    50
   3     ?    75
2024: not placed: 20 (entry 1), 45 (entry 2)

Row 2
tree  2024  2025
   1    20     ?
   2    45     ?
   3    70     ?

Row 3
tree  2024  2025
   1    20    25
   2     g     0
   3    60    65

Girths are in cm. x stump, g gap, ? unmeasured, ! doubtful

Worth walking again:
  row 2: not walked
END

# A ? at a known gap or stump moves no size, and doubts none.
cat > plot/tallies.txt <<'END'
rows 3 4 5
2024: 20 40 g/28 25 g 18/22 20 27 x x
2025: 25 58 ?/310 32 ? 21/28 27 42 ? ?
END
woodlot plot report
diff - out <<'END'
Row 1
tree  2024  2025
   1    20    25
   2    40   !58
   3     g     ?

Row 2
tree  2024  2025
   1    18    21
   2     g     ?
   3    25    32
   4    28  !310

Row 3
tree  2024  2025
   1    22    28
   2    20    27
   3    27    42
   4     x     ?
   5     x     ?

Girths are in cm. x stump, g gap, ? unmeasured, ! doubtful

Worth walking again:
  row 1: unlikely growth at tree 2
  row 2: unlikely growth at tree 4
END

expect_refusal 1 "there's no book in that folder" other report
echo '2026: 30 x 70/5o g' >> lot/tallies.txt
expect_refusal 1 "the saved walk of row 2 in 2026: 'o' isn't a size" lot report
echo 'nonsense' >> lot/tallies.txt
expect_refusal 1 "tallies.txt, line 7" lot report

# Python refuses to convert thousands of digits, which mustn't crash the command.
zeros=$(printf '%05000d' 0)
woodlot long init 1
woodlot long add 2024 "${zeros}7"
woodlot long compare
echo 'The old reader agrees on every tree.' | diff - out
echo "2024 row 1$zeros: 7" >> long/tallies.txt
expect_refusal 1 "tallies.txt, line 3" long report
echo 'rows 99999999999999999999' > long/tallies.txt
expect_refusal 1 "tallies.txt, line 1" long report

# A book that was started with an absurd row is refused, and doesn't use up the memory.
printf 'rows 9999999999999999\n2024: 20 30\n' > long/tallies.txt
expect_refusal 1 5000 long report
