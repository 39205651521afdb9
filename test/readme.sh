#!/bin/sh
# README.md's examples run as they're written, in a program that adds the package.
set -eu
. test/support/scratch_program.sh

# Prints what's in the code blocks of one language.
blocks() { sed -n "/^\`\`\`$1\$/,/^\`\`\`\$/p" | sed '/^```/d'; }

# The example of float totals stands alone, and each of the others goes on from the one before.
sed '/^## Totals of floats/,$d' "$package/README.md" | blocks stet > src/main.stet
sed -n '/^## Totals of floats/,$p' "$package/README.md" | blocks stet > src/totals.stet

blocks text < "$package/README.md" > shown.txt
stet run src/main.stet > printed.txt
diff shown.txt printed.txt

stet test > tested.txt 2>&1 || { cat tested.txt; exit 1; }
grep '4 tests passed' tested.txt

# The tests of float totals are of the very Ranking that README.md shows.
ranking='/^HighestTotal is Ranking/,/^}/p'
tested=$(sed -n "$ranking" "$package/tests/float_totals.tests")
test -n "$tested"
test "$(sed -n "$ranking" src/totals.stet)" = "$tested"
