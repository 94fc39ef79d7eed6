#!/bin/sh
# Releases and runs the examples in README.md.
. test/shared/project.sh

# Prints one of README.md's examples, counting from 1.
example() {
  awk -v wanted="$1" '/^```/ { fences++; next } fences == 2 * wanted - 1' "$package/README.md"
}

example 1 > src/main.stet
expect_release_to_print <<'END'
["Bo"]
[["Bo"], ["Ann", "Cy"], ["Di", "Ed"]]
jam
["Flo"]
jam
block 2 has ended
END

example 2 > src/main.stet
expect_release_to_print <<'END'
["ann@new.example", "bo@mail.example"]
tea
true
END
