#!/bin/sh
# Tries the rules on the stretches of entries that weren't placed, through the built program.
set -eu
. "$(dirname "$0")/helpers.sh"

mkdir plot

# An entry that wasn't placed is settled only by checks in its stretch.
cat > plot/tallies.txt <<'END'
rows 4 4 3 3
2024: 20 45 45 70/70 45 45 20/20 45 70/70 45 20
2025: 25 50 75/75 50 25/25 50 75 140/
2025 row 1 check: 3=51 2=50
2025 row 2 check: 2=50
2025 row 3 check: 3=75
2025 row 4 check: 2=50
END
woodlot plot report
diff - out <<'END'
Row 1
tree  2024  2025
   1    20    25
   2    45    50
   3    45    51
   4    70    75
2025: not placed: 50 (entry 2)
2025: checked: tree 2 (was ?), tree 3 (was ?)

Row 2
tree  2024  2025
   1    20    25
   2    45    50
   3    45     ?
   4    70    75
2025: not placed: 50 (entry 2)
2025: checked: tree 2 (was ?)

Row 3
tree  2024  2025
   1    20    25
   2    45    50
   3    70    75
2025: not placed: 140 (entry 4)
2025: checked: tree 3 (was 75)

Row 4
tree  2024  2025
   1    20     ?
   2    45    50
   3    70     ?
2025: checked: tree 2 (was ?)

Girths are in cm. x stump, g gap, ? unmeasured, ! doubtful

Worth walking again:
  row 2: tree 3 unmeasured; 1 size not placed
  row 3: 1 size not placed
  row 4: trees 1, 3 unmeasured
END

# A size that has no other spot to stand at makes missed trees of its stretch.
cat > plot/tallies.txt <<'END'
rows 3 4 5 3
2024: 20 x 60/60 g g 20/20 45 g 45 70/60 x 20
2025: 25 45 65/65 4 25/25 50 75/65 45 25
2026: 30 70/70 30/30 55 55 80/70 x 30
END
woodlot plot report
diff - out <<'END'
Row 1
tree  2024  2025  2026
   1    20    25    30
   2     x     ?     ?
   3    60    65    70
2025: not placed: 45 (entry 2)

Row 2
tree  2024  2025  2026
   1    20    25    30
   2     g     ?     ?
   3     g     ?     ?
   4    60    65    70
2025: not placed: 4 (entry 2)

Row 3
tree  2024  2025  2026
   1    20    25    30
   2    45     ?    55
   3     g     ?     g
   4    45     ?    55
   5    70    75    80
2025: not placed: 50 (entry 2)

Row 4
tree  2024  2025  2026
   1    20    25    30
   2     x     ?     x
   3    60    65    70
2025: not placed: 45 (entry 2)

Girths are in cm. x stump, g gap, ? unmeasured, ! doubtful

Worth walking again:
  row 1: tree 2 unmeasured
  row 2: trees 2, 3 unmeasured
END

# Each spot that such a size made a missed tree of has to be checked.
cat > plot/tallies.txt <<'END'
rows 4 4 4
2024: 20 g g 60/60 g g 20/20 g g 60
2025: 25 4 65/65 4 25/25 4 65
2025 row 2 check: 2=g
2025 row 3 check: 2=g 3=4
END
woodlot plot report
diff - out <<'END'
Row 1
tree  2024  2025
   1    20    25
   2     g     ?
   3     g     ?
   4    60    65
2025: not placed: 4 (entry 2)

Row 2
tree  2024  2025
   1    20    25
   2     g     g
   3     g     ?
   4    60    65
2025: not placed: 4 (entry 2)
2025: checked: tree 2 (was ?)

Row 3
tree  2024  2025
   1    20    25
   2     g     g
   3     g     4
   4    60    65
2025: not placed: 4 (entry 2)
2025: checked: tree 2 (was ?), tree 3 (was ?)

Girths are in cm. x stump, g gap, ? unmeasured, ! doubtful

Worth walking again:
  row 1: trees 2, 3 unmeasured; 1 size not placed
  row 2: tree 3 unmeasured; 1 size not placed
END

# A known gap is no room for an x that wasn't placed, but a known stump is.
cat > plot/tallies.txt <<'END'
rows 5 5
2024: 20 g 45 45 70/70 45 45 x 20
2025: 25 x 75/75 x 25
2026: 30 55 55 80/80 55 55 30
END
woodlot plot report
diff - out <<'END'
Row 1
tree  2024  2025  2026
   1    20    25    30
   2     g     g     g
   3    45     ?   !55
   4    45     ?   !55
   5    70    75    80
2025: not placed: x (entry 2)

Row 2
tree  2024  2025  2026
   1    20    25    30
   2     x     x     x
   3    45     ?    55
   4    45     ?    55
   5    70    75    80
2025: not placed: x (entry 2)

Girths are in cm. x stump, g gap, ? unmeasured, ! doubtful

Worth walking again:
  row 1: possible stump last year at trees 3, 4
END
