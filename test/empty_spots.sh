#!/bin/sh
# Reads what's typed at and beside known stumps and gaps, through the built program.
set -eu
. "$(dirname "$0")/checks.sh"

mkdir plot

# A ? there moves no size, and doubts none.
cat > plot/tallies.txt <<'END'
rows 3 4 5
2024: 20 40 g/28 25 g 18/22 20 27 x x
2025: 25 58 ?/310 32 ? 21/28 27 42 ? ?
END
woodlot plot report
diff - out <<'END'
Row 1
tree  2024  2025
   1    20    25
   2    40   !58
   3     g     ?

Row 2
tree  2024  2025
   1    18    21
   2     g     ?
   3    25    32
   4    28  !310

Row 3
tree  2024  2025
   1    22    28
   2    20    27
   3    27    42
   4     x     ?
   5     x     ?

Girths are in cm. x stump, g gap, ? unmeasured, ! doubtful

Worth walking again:
  row 1: unlikely growth at tree 2
  row 2: unlikely growth at tree 4
END
