#!/bin/sh
# Releases and runs a program whose labels are records that hold nothing but a function.
. test/shared/project.sh

cat > src/main.stet <<'END'
import vendor/refinable { Partition }

data Rule { holds: fn(Int) -> Bool }

fn is_even(n: Int) -> Bool { n % 2 == 0 }

fn main() {
  var numbers = Partition<Int, Rule>.new([1, 2, 3])
  _ = numbers.refine(Rule { holds: is_even }, [2])
  Console.print("{numbers.block_count()}")
}
END
echo 2 | expect_release_to_print
