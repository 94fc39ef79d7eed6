#!/bin/sh
# Releases and runs programs that store just one function of their labels' type, which is the case
# that the prover finds hardest.
. test/shared/project.sh

# The label is the function.
cat > src/main.stet <<'END'
import vendor/refinable { Partition }

fn is_even(n: Int) -> Bool { n % 2 == 0 }

fn main() {
  var numbers = Partition<Int, fn(Int) -> Bool>.new([1, 2, 3])
  _ = numbers.refine(is_even, [2])
  Console.print("{numbers.block_count()}")
}
END
echo 2 | expect_release_to_print

# The label is a record that holds nothing else.
cat > src/main.stet <<'END'
import vendor/refinable { Partition }

data Rule { holds: fn(Int) -> Bool }

fn is_even(n: Int) -> Bool { n % 2 == 0 }

fn main() {
  var numbers = Partition<Int, Rule>.new([1, 2, 3])
  _ = numbers.refine(Rule { holds: is_even }, [2])
  Console.print("{numbers.block_count()}")
}
END
echo 2 | expect_release_to_print
