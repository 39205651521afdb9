#!/bin/sh
# README.md's examples run as they're written, in a program that adds the package.
set -eu
. test/support/scratch_program.sh

examples() { sed -n '/^```stet$/,/^```$/p' | sed 's/^```.*//'; }

# The example of float totals stands alone, and each of the others goes on from the one before.
sed '/^## Totals of floats/,$d' "$package/README.md" | examples > src/main.stet
sed -n '/^## Totals of floats/,$p' "$package/README.md" | examples > src/totals.stet
echo 'fn main() {}' >> src/main.stet
stet test > tested.txt 2>&1 || { cat tested.txt; exit 1; }
grep '4 tests passed' tested.txt

# The tests of float totals are of the very Ranking that README.md shows.
ranking='/^HighestTotal is Ranking/,/^}/p'
tested=$(sed -n "$ranking" "$package/tests/float_totals.tests")
test -n "$tested"
test "$(sed -n "$ranking" src/totals.stet)" = "$tested"
