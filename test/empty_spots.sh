#!/bin/sh
# Reads what's typed at and beside known stumps and gaps, through the built program.
set -eu
. "$(dirname "$0")/helpers.sh"

mkdir plot

# A ? there moves no size, and doubts none.
cat > plot/tallies.txt <<'END'
rows 3 4 5
2024: 20 40 g/28 25 g 18/22 20 27 x x
2025: 25 58 ?/310 32 ? 21/28 27 42 ? ?
END
woodlot plot report
diff - out <<'END'
Row 1
tree  2024  2025
   1    20    25
   2    40   !58
   3     g     ?

Row 2
tree  2024  2025
   1    18    21
   2     g     ?
   3    25    32
   4    28  !310

Row 3
tree  2024  2025
   1    22    28
   2    20    27
   3    27    42
   4     x     ?
   5     x     ?

Girths are in cm. x stump, g gap, ? unmeasured, ! doubtful

Worth walking again:
  row 1: unlikely growth at tree 2
  row 2: unlikely growth at tree 4
END

# A size that has no other spot to stand at makes missed trees of its stretch.
cat > plot/tallies.txt <<'END'
rows 3 4 5 3
2024: 20 x 60/60 g g 20/20 45 g 45 70/60 x 20
2025: 25 45 65/65 4 25/25 50 75/65 45 25
2026: 30 70/70 30/30 55 55 80/70 x 30
END
woodlot plot report
diff - out <<'END'
Row 1
tree  2024  2025  2026
   1    20    25    30
   2     x     ?     ?
   3    60    65    70
2025: not placed: 45 (entry 2)

Row 2
tree  2024  2025  2026
   1    20    25    30
   2     g     ?     ?
   3     g     ?     ?
   4    60    65    70
2025: not placed: 4 (entry 2)

Row 3
tree  2024  2025  2026
   1    20    25    30
   2    45     ?    55
   3     g     ?     g
   4    45     ?    55
   5    70    75    80
2025: not placed: 50 (entry 2)

Row 4
tree  2024  2025  2026
   1    20    25    30
   2     x     ?     x
   3    60    65    70
2025: not placed: 45 (entry 2)

Girths are in cm. x stump, g gap, ? unmeasured, ! doubtful

Worth walking again:
  row 1: tree 2 unmeasured
  row 2: trees 2, 3 unmeasured
END

# Each of those has to be checked.
cat > plot/tallies.txt <<'END'
rows 4 4 4
2024: 20 g g 60/60 g g 20/20 g g 60
2025: 25 4 65/65 4 25/25 4 65
2025 row 2 check: 2=g
2025 row 3 check: 2=g 3=4
END
woodlot plot report
diff - out <<'END'
Row 1
tree  2024  2025
   1    20    25
   2     g     ?
   3     g     ?
   4    60    65
2025: not placed: 4 (entry 2)

Row 2
tree  2024  2025
   1    20    25
   2     g     g
   3     g     ?
   4    60    65
2025: not placed: 4 (entry 2)
2025: checked: tree 2 (was ?)

Row 3
tree  2024  2025
   1    20    25
   2     g     g
   3     g     4
   4    60    65
2025: not placed: 4 (entry 2)
2025: checked: tree 2 (was ?), tree 3 (was ?)

Girths are in cm. x stump, g gap, ? unmeasured, ! doubtful

Worth walking again:
  row 1: trees 2, 3 unmeasured; 1 size not placed
  row 2: tree 3 unmeasured; 1 size not placed
END

# Growth from a gap counts from the last year in which it was carried over.
cat > plot/tallies.txt <<'END'
rows 4
2022: 20 g 40 60
2023: 25 45 65
2024: 30 50 70
2025: 35 55 75
2026: 40 60 60 80
END
woodlot plot report
diff - out <<'END'
Row 1
tree  2022  2023  2024  2025  2026
   1    20    25    30    35    40
   2     g     g     g     g   !60
   3    40    45    50    55    60
   4    60    65    70    75    80

Girths are in cm. x stump, g gap, ? unmeasured, ! doubtful

Worth walking again:
  row 1: unlikely growth at tree 2
END

# A ? that was typed doesn't count, but one that stands for a passed stump does.
cat > plot/tallies.txt <<'END'
rows 3 3 3 3 3
2024: 50 g 90/90 g 50/50 g 90/90 x 50/50 g 90
2025: 55 95/95 55/55 ? 95/95 55/55 95
2026: 60 15 100/100 16 60/60 16 100/100 30 60/60 16 100
2026 row 5 check: 2=17
END
woodlot plot report
diff - out <<'END'
Row 1
tree  2024  2025  2026
   1    50    55    60
   2     g     g    15
   3    90    95   100

Row 2
tree  2024  2025  2026
   1    50    55    60
   2     g     g   !16
   3    90    95   100

Row 3
tree  2024  2025  2026
   1    50    55    60
   2     g     ?    16
   3    90    95   100

Row 4
tree  2024  2025  2026
   1    50    55    60
   2     x     ?   !30
   3    90    95   100

Row 5
tree  2024  2025  2026
   1    50    55    60
   2     g     g    17
   3    90    95   100
2026: checked: tree 2 (was 16)

Girths are in cm. x stump, g gap, ? unmeasured, ! doubtful

Worth walking again:
  row 2: unlikely growth at tree 2
  row 4: unlikely growth at tree 2
END

# A known gap is no room for an x that wasn't placed, but a known stump is.
cat > plot/tallies.txt <<'END'
rows 5 5
2024: 20 g 45 45 70/70 45 45 x 20
2025: 25 x 75/75 x 25
2026: 30 55 55 80/80 55 55 30
END
woodlot plot report
diff - out <<'END'
Row 1
tree  2024  2025  2026
   1    20    25    30
   2     g     g     g
   3    45     ?   !55
   4    45     ?   !55
   5    70    75    80
2025: not placed: x (entry 2)

Row 2
tree  2024  2025  2026
   1    20    25    30
   2     x     x     x
   3    45     ?    55
   4    45     ?    55
   5    70    75    80
2025: not placed: x (entry 2)

Girths are in cm. x stump, g gap, ? unmeasured, ! doubtful

Worth walking again:
  row 1: possible stump last year at trees 3, 4
END
