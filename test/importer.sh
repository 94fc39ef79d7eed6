#!/bin/sh
# Adds the package to a new project as README.md says, and releases and runs README.md's example.
#
# The package's own proofs can't stand in for this. An importer proves part of it again, for its own
# types, and without the searches that are saved in proofs/.
set -eu

package=$PWD
project=$(mktemp -d)
trap 'rm -rf "$project"' EXIT
cd "$project"
mkdir src
cp "$package/package.stet" .
sed -n '/^```stet$/,/^```$/{/^```/!p;}' "$package/README.md" > src/main.stet

stet add "$package" vendor/refinable
stet release
out/main > printed
diff - printed <<'END'
["Bo"]
[["Bo"], ["Ann", "Cy"], ["Di", "Ed"]]
jam
END
