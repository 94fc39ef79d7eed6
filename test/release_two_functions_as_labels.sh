#!/bin/sh
# Releases and runs programs that have two functions as labels, and call the separators.
. test/shared/project.sh

# The functions test a key, so a separator can be run on other keys.
cat > src/main.stet <<'END'
import vendor/refinable { Partition }

fn is_even(n: Int) -> Bool { n % 2 == 0 }

fn is_over_4(n: Int) -> Bool { n > 4 }

fn main() {
  var numbers = Partition<Int, fn(Int) -> Bool>.new([1, 2, 3, 4, 5, 6])
  _ = numbers.refine(is_even, [2, 4, 6])
  _ = numbers.refine(is_over_4, [5, 6])
  for block in numbers.blocks() { Console.print("{block}: {numbers.keys_in(block).sorted()}") }
  if numbers.separator(1, 2) is some(holds) { Console.print("{holds(2)} {holds(7)}") }
  if numbers.separator(4, 6) is some(holds) { Console.print("{holds(2)} {holds(7)}") }
}
END
expect_release_to_print <<'END'
3: [6]
1: [2, 4]
2: [5]
0: [1, 3]
true false
false true
END

# The functions take no argument, and keys arrive and leave.
cat > src/main.stet <<'END'
import vendor/refinable { Partition }

fn tea() -> Text { "tea" }

fn jam() -> Text { "jam" }

fn main() {
  var people = Partition<Text, fn() -> Text>.new(["Ann", "Bo", "Cy"])
  _ = people.refine(tea, ["Ann", "Bo", "Cy"])
  _ = people.refine(jam, ["Bo"])
  _ = people.add(["Di"])
  Console.print("{people.remove(["Bo"])} ended")
  for block in people.blocks() { Console.print("{block}: {people.keys_in(block).sorted()}") }
  if people.separator("Ann", "Di") is some(product) { Console.print(product()) }
}
END
expect_release_to_print <<'END'
[1] ended
0: ["Ann", "Cy"]
2: ["Di"]
tea
END

# The program is strict, and adds, removes and renames.
cat > src/main.stet <<'END'
must not panic
must terminate

import vendor/refinable { Partition }

fn is_short(name: Text) -> Bool { name.size < 3 }

fn starts_with_a(name: Text) -> Bool { name.starts_with("A") }

fn main() {
  var people = Partition<Text, fn(Text) -> Bool>.new(["Ann", "Bo", "Cy"])
  _ = people.refine(is_short, ["Bo", "Cy"])
  Console.print("{people.refine(starts_with_a, ["Ann"]).size} splits")
  addition = people.add(["Dee"])
  if addition.block is some(block) { Console.print("{block} is new: {addition.is_new_block}") }
  people.rename("Bo", "Rob")
  Console.print("{people.remove(["Cy"])} ended")
  for block in people.blocks() {
    Console.print("{block}: {people.keys_in(block)}, of size {people.size_of(block)}")
  }

  Console.print("Bo has no block: {people.block_of("Bo") is none}")
  if people.separator("Ann", "Dee") is some(holds) { Console.print("{holds("Ann")} {holds("Bo")}") }
  if people.separator("Rob", "Dee") is some(holds) { Console.print("{holds("Ann")} {holds("Bo")}") }
}
END
expect_release_to_print <<'END'
0 splits
2 is new: true
[] ended
0: ["Rob"], of size 1
1: ["Ann"], of size 1
2: ["Dee"], of size 1
Bo has no block: true
true false
false true
END
