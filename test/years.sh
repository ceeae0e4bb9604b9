#!/bin/sh
# A walk can't be added for a year that hasn't come, by this computer's calendar.
set -eu
. "$(dirname "$0")/helpers.sh"

this_year=$(date +%Y)
next_year=$((this_year + 1))

mkdir plot
printf 'rows 3\n2024: 20 40 60\n2025: 25 65\n' | tee before > plot/tallies.txt
for year in $next_year $((this_year + 45)) 9999; do
  expect_refusal 1 "'$year'" plot add $year '30 500 70'
  expect_refusal 1 "'$year'" plot add $year --replace '30 500 70'
done
cmp before plot/tallies.txt

woodlot plot add "$this_year" '30 50 70'
woodlot plot add "$this_year" --replace '31 51 71'

# A book that already holds such a year still opens, but that walk can't be replaced.
echo "$next_year: 35 55 75" >> plot/tallies.txt
expect_refusal 1 "'$next_year'" plot add $next_year --replace '36 56 76'
woodlot plot add 2023 '15 35 55'
woodlot plot rewalk $next_year 1 '36 56 76'
woodlot plot check $next_year 1 '2=57'
woodlot plot compare
woodlot plot report
grep -qx "tree  2023  2024  2025  $this_year  $next_year" out
