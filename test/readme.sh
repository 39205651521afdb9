#!/bin/sh
# README.md's examples run as they're written, in a program that adds the package.
set -eu

package=$PWD
program=$(mktemp -d)
trap 'rm -rf "$program"' EXIT
cd "$program"

stet new . tool empty
stet add "$package" local/groups
rm -f src/*.tests
sed -n '/^```stet$/,/^```$/p' "$package/README.md" | sed 's/^```.*//' > src/main.stet
echo 'fn main() {}' >> src/main.stet
stet test > tested.txt 2>&1 || { cat tested.txt; exit 1; }
grep '3 tests passed' tested.txt
