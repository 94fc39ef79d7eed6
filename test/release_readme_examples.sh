#!/bin/sh
# Releases and runs each example in README.md. It has to print what its comments show.
. test/shared/project.sh

# Prints one of the examples, counting from 1.
example() {
  awk -v wanted="$1" '/^```/ { fences++; next } fences == 2 * wanted - 1' "$package/README.md"
}

count=$(grep -c '^```stet' "$package/README.md")
for number in $(seq "$count"); do
  example "$number" > src/main.stet
  example "$number" | sed -n 's|.*Console\.print(.*)  // ||p' | expect_release_to_print
done
