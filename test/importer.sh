#!/bin/sh
# Releases and runs programs that import the package. test/importer_changes.sh has more, so that
# neither script takes over a minute.
. test/shared/project.sh

# Prints one of README.md's examples, counting from 1.
example() {
  awk -v wanted="$1" '/^```/ { fences++; next } fences == 2 * wanted - 1' "$package/README.md"
}

example 1 > src/main.stet
expect_release_to_print <<'END'
["Bo"]
[["Bo"], ["Ann", "Cy"], ["Di", "Ed"]]
jam
["Flo"]
jam
block 2 has ended
END

example 2 > src/main.stet
expect_release_to_print <<'END'
["ann@new.example", "bo@mail.example"]
tea
true
END

# A strict program that neither adds nor removes, with types of its own. It passes on identifiers
# from all three sources without testing them, and takes `block_count` as their limit.
cat > src/main.stet <<'END'
must not panic
must terminate

import vendor/refinable { BlockId, Partition }

data Machine { site: Text, rack: u8 }
type Probe = ping | port(u16)

fn sizes(fleet: Partition<Machine, Probe>) -> List<Size> {
  var found = List<Size>.filled(fleet.block_count(), 0)
  for block in fleet.blocks() { found[Int(block)] = fleet.size_of(block) }
  found
}

fn first_rack(fleet: Partition<Machine, Probe>, stored: BlockId) -> u8? {
  if Int(stored) < fleet.block_count() { fleet.keys_in(stored)[0].rack } else { none }
}

fn main() {
  alpha = Machine { site: "north", rack: 1 }
  beta = Machine { site: "north", rack: 2 }
  gamma = Machine { site: "south", rack: 1 }
  var fleet = Partition<Machine, Probe>.new([alpha, beta, gamma])
  for split in fleet.refine(:port(80), [alpha, gamma]) {
    Console.print("split {fleet.size_of(split.larger)} from {fleet.keys_in(split.smaller).size}")
  }

  for block in fleet.blocks() {
    for machine in fleet.keys_in(block) { Console.print("{block}: {machine.site} {machine.rack}") }
  }

  if fleet.block_of(beta) is some(block) { Console.print("beta is one of {fleet.size_of(block)}") }
  if fleet.separator(alpha, beta) is some(:port(number)) { Console.print("port {number}") }
  Console.print("{fleet.key_count()} keys in {fleet.block_count()} blocks")
  if first_rack(fleet, BlockId(1)) is some(rack) { Console.print("{sizes(fleet)}, rack {rack}") }
}
END
expect_release_to_print <<'END'
split 2 from 1
0: north 1
0: south 1
1: north 2
beta is one of 1
port 80
3 keys in 2 blocks
[2, 1], rack 2
END
