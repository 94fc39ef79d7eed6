#!/bin/sh
# Releases and runs programs whose labels are functions. Each is a program of its own, since a proof
# depends on which functions its program stores. test/importer_function_*.sh have more.
. test/shared/project.sh

cat > src/main.stet <<'END'
import vendor/refinable { Partition }

fn is_even(n: Int) -> Bool { n % 2 == 0 }

fn main() {
  var numbers = Partition<Int, fn(Int) -> Bool>.new([1, 2, 3])
  _ = numbers.refine(is_even, [2])
  Console.print("{numbers.block_count()}")
}
END
echo 2 | expect_release_to_print

# A separator can be run on other keys.
cat > src/main.stet <<'END'
import vendor/refinable { Partition }

fn is_even(n: Int) -> Bool { n % 2 == 0 }

fn is_over_4(n: Int) -> Bool { n > 4 }

fn main() {
  var numbers = Partition<Int, fn(Int) -> Bool>.new([1, 2, 3, 4, 5, 6])
  _ = numbers.refine(is_even, [2, 4, 6])
  _ = numbers.refine(is_over_4, [5, 6])
  for block in numbers.blocks() { Console.print("{block}: {numbers.keys_in(block).sorted()}") }
  if numbers.separator(1, 2) is some(holds) { Console.print("{holds(2)} {holds(7)}") }
  if numbers.separator(4, 6) is some(holds) { Console.print("{holds(2)} {holds(7)}") }
}
END
expect_release_to_print <<'END'
3: [6]
1: [2, 4]
2: [5]
0: [1, 3]
true false
false true
END
