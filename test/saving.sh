#!/bin/sh
# Saves walks through the built program and the real Python module.
set -eu
. "$(dirname "$0")/helpers.sh"

woodlot lot init 3 2
woodlot lot add 2024 '31 28 x/40'
woodlot lot rewalk 2024 2 '40 g'
woodlot lot add 2024 --replace '31 29 x/40 g'

expect_refusal 1 "there's a book in that folder already" lot init 5
expect_refusal 1 "there's a walk for 2024 already" lot add 2024 '1/2'
expect_refusal 1 "expected 2 rows in the tally, but found 1" lot add 2025 '36 33 x'
expect_refusal 1 "isn't a size, x, g or ?" lot add 2025 '36.5/45'
expect_refusal 1 "'.'" lot add 2025 '25.5 45 65/45'
expect_refusal 1 "too many digits" lot add 2025 '9223372036854775808/45'
expect_refusal 1 "too many digits" lot add 2025 '36/9223372036854775808'
expect_refusal 1 "too many digits" lot rewalk 2024 2 '9223372036854775808'
expect_refusal 1 "there's no row 3" lot rewalk 2024 3 '40'
expect_refusal 1 "there's no row -1" lot rewalk 2024 -1 '40'
expect_refusal 1 "there's no walk for 2025" lot rewalk 2025 1 '40'
expect_refusal 1 "there's no book in that folder" other add 2024 '1/2'
expect_refusal 2 "needs four digits" lot add 25 '1/2'
expect_refusal 2 "has to be at least 1" other init 3 0
expect_refusal 2 5000 other init 9999999999999999

# A save that the system refuses is reported, and leaves the book as it was.
mkdir lot/tallies.txt.new
expect_refusal 1 "tallies.txt.new" lot add 2025 '36 33 x/45 g'

diff - lot/tallies.txt <<'END'
rows 3 2
2024: 31 28 x/40
2024 row 2: 40 g
2024: 31 29 x/40 g
END

# A replacement takes the place of its year's checks too, and a tally may have commas and capitals.
mkdir plot
printf 'rows 3 3\n2025: 25 99 65/75 50 25\n2025 row 1 check: 2=44\n' > plot/tallies.txt
expect_refusal 1 already plot add 2025 '25 45 65/75 50 25'
woodlot plot add 2025 --replace '25X65/75,50,25'
test ! -s out
woodlot plot add 2024 '20 40 60/70 45 20'
test ! -s out
woodlot plot rewalk 2025 2 '76 G 26'
test ! -s out
woodlot plot report
diff - out <<'END'
Row 1
tree  2024  2025
   1    20    25
   2    40     x
   3    60    65

Row 2
tree  2024  2025
   1    20    26
   2    45     g
   3    70    76

Girths are in cm. x stump, g gap, ? unmeasured, ! doubtful

No row needs walking again.
END

# Of walks that are saved at the same time, none is lost, and each year is accepted just once.
woodlot busy init 1
for year in 2001 2002 2003 2004 2005 2006; do
  for girth in 10 20; do
    { "$PROGRAM" busy add $year $girth 2>> refused && echo "$year: $girth" >> accepted; } &
  done
done
wait
test "$(wc -l < accepted)" = 6
test "$(grep -c "there's a walk for .* already" refused)" = 6
sort accepted > expected
tail -n +2 busy/tallies.txt | sort | diff expected -

# A book that was made private stays so.
umask 022
chmod 600 busy/tallies.txt
woodlot busy add 2007 30
mode=$(ls -l busy/tallies.txt | cut -c 1-10)
test "$mode" = -rw------- || { echo "the private book is now $mode"; exit 1; }
