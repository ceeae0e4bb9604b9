#!/bin/sh
# A row may have 5000 spots and no more, wherever it is in the book and whatever the command.
set -eu
. "$(dirname "$0")/helpers.sh"

for spots in 1 999 4999 5000; do
  woodlot "lot$spots" init 2 $spots
  woodlot "lot$spots" add 2024 '20 30/'
  woodlot "lot$spots" rewalk 2024 1 '21 31'
  woodlot "lot$spots" compare
  woodlot "lot$spots" report
  grep -q "^ *$spots  *?\$" out
done

# These go past each size of integer, and past the digits that Python will convert.
mkdir old
for spots in 5001 9999 10000 4294967297 9999999999999999 99999999999999999 \
  9223372036854775807 18446744073709551617 "1$(printf '%05000d' 0)"; do
  for rows in "$spots 2 2" "2 $spots 2" "2 2 $spots"; do
    expect_refusal 2 5000 new init $rows
    test ! -e new/tallies.txt

    printf 'rows %s\n2024: //\n' "$rows" | tee before > old/tallies.txt
    for command in report compare 'add 2025 //' 'add 2024 --replace //' 'rewalk 2024 2 20' \
      'check 2024 2 1=20'; do
      expect_refusal 1 5000 old $command
      grep -qF 'line 1:' err
      cmp before old/tallies.txt
    done
  done
done

# Prints a walk of the longest row, after some growth. Trees 2500 and 2501 are alike, and with a
# second argument they're entered as one stump.
walk() {
  awk -v growth="$1" -v stump="${2:-}" 'BEGIN {
    for (tree = 1; tree <= 5000; tree++) {
      if (tree != 2500 && tree != 2501) printf "%d ", 100 + tree * 37 % 101 + growth
      else if (!stump) printf "%d ", 45 + growth
      else if (tree == 2500) printf "x "
    }
  }'
}

woodlot longest init 5000
woodlot longest add 2024 "$(walk 0)"
woodlot longest add 2025 "$(walk 5 x)"
woodlot longest add 2026 "$(walk 9)"
woodlot longest rewalk 2026 1 "$(walk 10)"
woodlot longest report
grep '[?!:]' out > remarkable
diff - remarkable <<'END'
2500    45     ?   !55
2501    45     ?   !55
2025: not placed: x (entry 2500)
Girths are in cm. x stump, g gap, ? unmeasured, ! doubtful
Worth walking again:
  row 1: possible stump last year at trees 2500, 2501
END

# A short first walk can't be placed at all, and is settled by checking every tree.
woodlot checked init 5000
woodlot checked add 2024 "$(seq 500)"
woodlot checked check 2024 1 "$(seq 5000 | sed 's/$/=20/')"
woodlot checked report
test "$(grep -c '^ *[0-9]*  *20$' out)" = 5000
test "$(grep -o '(entry [0-9]*)' out | wc -l)" = 500
test "$(grep -o 'tree [0-9]* (was ?)' out | wc -l)" = 5000
grep -qx 'No row needs walking again.' out

woodlot checked check 2024 1 '5000=?'
woodlot checked report
grep -qx '  row 1: tree 5000 unmeasured; 500 sizes not placed' out
expect_refusal 1 "'5001=20'" checked check 2024 1 '5001=20'

# All but the ends of the longest row are stumps and gaps, which are walked past for two years. In
# the second, a seedling could be at any of them.
woodlot cleared init 5000
woodlot cleared add 2024 "50 $(seq 2499 | sed 's/.*/xg/') 90"
woodlot cleared add 2025 '55 95'
woodlot cleared add 2026 '60 4 100'
woodlot cleared report
test "$(grep -c '^ *[0-9]*  *\([xg]\)  *\1  *?$' out)" = 4998
echo "  row 1: trees $(seq -s ', ' 2 4999) unmeasured; 1 size not placed" > expected
tail -n 1 out | diff expected -
woodlot cleared compare
test "$(grep -c '^ *1  2025 .* [xg]$' out)" = 4998
