#!/bin/sh
# Shows stumps and gaps that were walked past, through the built program and the real Python module.
set -eu
. "$(dirname "$0")/helpers.sh"

mkdir plot

# They're carried over year after year, in either direction.
cat > plot/tallies.txt <<'END'
rows 4 4
2024: 20 x g 60/70 g 45 x
2025: 25 65/75 50
2026: 30 70/80 55
END
woodlot plot report
diff - out <<'END'
Row 1
tree  2024  2025  2026
   1    20    25    30
   2     x     x     x
   3     g     g     g
   4    60    65    70

Row 2
tree  2024  2025  2026
   1     x     x     x
   2    45    50    55
   3     g     g     g
   4    70    75    80

Girths are in cm. x stump, g gap, ? unmeasured, ! doubtful

No row needs walking again.
END

# A tree that was missed keeps its ?.
cat > plot/tallies.txt <<'END'
rows 4
2024: 20 g 60 90
2025: 25 65
END
woodlot plot report
diff - out <<'END'
Row 1
tree  2024  2025
   1    20    25
   2     g     g
   3    60    65
   4    90     ?

Girths are in cm. x stump, g gap, ? unmeasured, ! doubtful

Worth walking again:
  row 1: tree 4 unmeasured
END

# Nothing is carried over a ? that was typed, in a walk or a check, or in a row that wasn't walked.
cat > plot/tallies.txt <<'END'
rows 3 3 3
2024: 20 g 60/20 x 60/20 g 60
2025: 25 ? 65//25 65
2025 row 3 check: 2=?
2026: 30 70/30 70/30 70
END
woodlot plot report
diff - out <<'END'
Row 1
tree  2024  2025  2026
   1    20    25    30
   2     g     ?     g
   3    60    65    70

Row 2
tree  2024  2025  2026
   1    60     ?    70
   2     x     ?     x
   3    20     ?    30

Row 3
tree  2024  2025  2026
   1    20    25    30
   2     g     ?     g
   3    60    65    70
2025: checked: tree 2 (was ?)

Girths are in cm. x stump, g gap, ? unmeasured, ! doubtful

No row needs walking again.
END

# Nothing is carried over in the stretch of a size that wasn't placed.
cat > plot/tallies.txt <<'END'
rows 6
2024: 20 g g 60 x 90
2025: 25 4 65 95
END
woodlot plot report
diff - out <<'END'
Row 1
tree  2024  2025
   1    20    25
   2     g     ?
   3     g     ?
   4    60    65
   5     x     x
   6    90    95
2025: not placed: 4 (entry 2)

Girths are in cm. x stump, g gap, ? unmeasured, ! doubtful

Worth walking again:
  row 1: trees 2, 3 unmeasured; 1 size not placed
END

# It's the last undoubted entry that's shown.
cat > plot/tallies.txt <<'END'
rows 5
2024: 30 32 g 34 36
2025: 42 40 x 38 36
2026: 42 44 46 48
END
woodlot plot report
diff - out <<'END'
Row 1
tree  2024  2025  2026
   1    30   !42    42
   2    32   !40    44
   3     g    !x     g
   4    34   !38    46
   5    36   !36    48

Girths are in cm. x stump, g gap, ? unmeasured, ! doubtful

No row needs walking again.
END

# What's carried over isn't an entry for the remarks, though growth counts from it.
cat > plot/tallies.txt <<'END'
rows 4
2024: 50 x g 90
2025: 55 95
2025 row 1 check: 3=4
2026: 60 20 9 100
END
woodlot plot report
diff - out <<'END'
Row 1
tree  2024  2025  2026
   1    50    55    60
   2     x     x   !20
   3     g     4     9
   4    90    95   100
2025: checked: tree 3 (was ?)

Girths are in cm. x stump, g gap, ? unmeasured, ! doubtful

Worth walking again:
  row 1: unlikely growth at tree 2
END

# Growth from a gap counts from the last year in which it was carried over.
cat > plot/tallies.txt <<'END'
rows 4
2022: 20 g 40 60
2023: 25 45 65
2024: 30 50 70
2025: 35 55 75
2026: 40 60 60 80
END
woodlot plot report
diff - out <<'END'
Row 1
tree  2022  2023  2024  2025  2026
   1    20    25    30    35    40
   2     g     g     g     g   !60
   3    40    45    50    55    60
   4    60    65    70    75    80

Girths are in cm. x stump, g gap, ? unmeasured, ! doubtful

Worth walking again:
  row 1: unlikely growth at tree 2
END

# Growth doesn't count from a ? that was typed, but does from one that stands for a passed stump.
cat > plot/tallies.txt <<'END'
rows 3 3 3 3 3
2024: 50 g 90/90 g 50/50 g 90/90 x 50/50 g 90
2025: 55 95/95 55/55 ? 95/95 55/55 95
2026: 60 15 100/100 16 60/60 16 100/100 30 60/60 16 100
2026 row 5 check: 2=17
END
woodlot plot report
diff - out <<'END'
Row 1
tree  2024  2025  2026
   1    50    55    60
   2     g     g    15
   3    90    95   100

Row 2
tree  2024  2025  2026
   1    50    55    60
   2     g     g   !16
   3    90    95   100

Row 3
tree  2024  2025  2026
   1    50    55    60
   2     g     ?    16
   3    90    95   100

Row 4
tree  2024  2025  2026
   1    50    55    60
   2     x     ?   !30
   3    90    95   100

Row 5
tree  2024  2025  2026
   1    50    55    60
   2     g     g    17
   3    90    95   100
2026: checked: tree 2 (was 16)

Girths are in cm. x stump, g gap, ? unmeasured, ! doubtful

Worth walking again:
  row 2: unlikely growth at tree 2
  row 4: unlikely growth at tree 2
END

# compare gives what was carried over as new.
cat > plot/tallies.txt <<'END'
rows 3
2024: 20 g 60
2025: 25 65
END
woodlot plot compare
diff - out <<'END'
row  year  tree  old  new
  1  2025     2   65    g
  1  2025     3    ?   65
END
