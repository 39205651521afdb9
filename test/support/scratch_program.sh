# A script sources this from the package's folder. It makes an empty program that has added the
# package as local/groups, and goes into that program's folder, which is removed when the script
# ends. $package is then the package's folder.
package=$PWD
program=$(mktemp -d)
trap 'rm -rf "$program"' EXIT
cd "$program"

stet new . tool empty
stet add "$package" local/groups
rm -f src/*.tests
