# Adds the package to a new project as README.md says, and moves there.
#
# The package's own proofs can't stand in for a release in such a project. An importer proves part
# of it again, for its own types, and without the searches that are saved in proofs/.
#
# Don't join the programs of test/release_*.sh into one. What a release can prove depends on which
# calls its program makes, and on which functions it stores.
set -eu

package=$PWD
project=$(mktemp -d)
trap 'rm -rf "$project"' EXIT
cd "$project"
mkdir src
cp "$package/package.stet" .
stet add "$package" vendor/refinable

# Releases src/main.stet, and compares what it prints with the standard input.
expect_release_to_print() {
  stet release < /dev/null
  out/main > printed
  diff - printed
}
