#!/bin/sh
# Checks single trees through the built program and the real Python module.
set -eu
. "$(dirname "$0")/checks.sh"

woodlot --help
grep -q '^  check YEAR ROW PAIRS ' out

woodlot plot init 5 4
woodlot plot add 2024 '20 45 31 g 38/52 27 40 33'
woodlot plot add 2025 '26 x 36 43/39 45 33 57'
woodlot plot add 2026 '31 x 42 g 49/63 50 44'
cp plot/tallies.txt before

expect_refusal 1 "there's no walk for 2027" plot check 2027 2 '3=38'
expect_refusal 1 "there's no row 3" plot check 2026 3 '3=38'
expect_refusal 1 "there's no row -1" plot check 2026 -1 '3=38'
expect_refusal 1 "at least one pair" plot check 2026 2 ''
expect_refusal 1 "there's no book in that folder" other check 2026 2 '3=38'
expect_refusal 1 "'-1=38'" plot check 2026 2 '-1=38'
for pair in 5=38 0=38 2=91 38 3= 3=38x 3=38.5 3=9223372036854775808; do
  expect_refusal 1 "'$pair'" plot check 2026 2 "2=90 $pair"
done
cmp before plot/tallies.txt

woodlot plot check 2026 2 '3=38,1=45'
test ! -s out
test ! -s err
echo '2026 row 2 check: 3=38,1=45' | cat before - | diff - plot/tallies.txt

# A bad check line stops every command, as any damaged line does.
echo '2026 row 2 check: 5=38' >> plot/tallies.txt
for command in report compare 'add 2027 /' 'rewalk 2026 2 63' 'check 2026 2 1=45'; do
  expect_refusal 1 "tallies.txt, line 6: '5=38'" plot $command
done
