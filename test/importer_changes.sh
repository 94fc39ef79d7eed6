#!/bin/sh
# Releases and runs strict programs that import the package, and change its keys.
. test/shared/project.sh

# A strict program whose keys arrive and leave. It passes on the identifiers that those calls report.
cat > src/main.stet <<'END'
must not panic
must terminate

import vendor/refinable { BlockId, Partition }

data Machine { site: Text, rack: u8 }
type Probe = ping | port(u16)

fn sizes(fleet: Partition<Machine, Probe>) -> List<Size> {
  var found = List<Size>.filled(fleet.id_count(), 0)
  for block in fleet.blocks() { found[Int(block)] = fleet.size_of(block) }
  found
}

fn stored_size(fleet: Partition<Machine, Probe>, stored: BlockId) -> Size {
  if Int(stored) < fleet.id_count() { fleet.size_of(stored) } else { 0 }
}

fn main() {
  alpha = Machine { site: "north", rack: 1 }
  beta = Machine { site: "north", rack: 2 }
  gamma = Machine { site: "south", rack: 1 }
  var fleet = Partition<Machine, Probe>.new([alpha, beta])
  _ = fleet.refine(:port(80), [alpha, beta])
  if fleet.add([gamma, alpha]).block is some(block) {
    for machine in fleet.keys_in(block) { Console.print("{block}: {machine.site} {machine.rack}") }
  }

  if fleet.separator(alpha, gamma) is some(:port(number)) { Console.print("port {number}") }
  for block in fleet.remove([beta, alpha]) {
    Console.print("{block} ended, with {fleet.size_of(block)} and {fleet.keys_in(block).size}")
  }

  if fleet.block_of(gamma) is some(block) { Console.print("{fleet.keys_in(block)[0].site}") }
  Console.print("{fleet.block_count()} of {sizes(fleet)}, and {stored_size(fleet, BlockId(1))}")
}
END
expect_release_to_print <<'END'
1: south 1
port 80
0 ended, with 0 and 0
south
1 of [0, 1], and 1
END

# A strict program that renames and never removes. It goes on using an identifier from before a
# rename without testing it, and still takes `block_count` as their limit.
cat > src/main.stet <<'END'
must not panic
must terminate

import vendor/refinable { NameTaken, Partition, UnknownKey }

data Machine { site: Text, rack: u8 }
type Probe = ping | port(u16)

fn sizes(fleet: Partition<Machine, Probe>) -> List<Size> {
  var found = List<Size>.filled(fleet.block_count(), 0)
  for block in fleet.blocks() { found[Int(block)] = fleet.size_of(block) }
  found
}

fn move(edit fleet: Partition<Machine, Probe>, from: Machine, to: Machine) {
  fleet.rename(from, to) catch e {
    match e {
      UnknownKey(unknown) => Console.print("unknown at {unknown.index}")
      NameTaken(_) => Console.print("taken")
    }
  }
}

fn main() {
  alpha = Machine { site: "north", rack: 1 }
  beta = Machine { site: "north", rack: 2 }
  gamma = Machine { site: "south", rack: 1 }
  var fleet = Partition<Machine, Probe>.new([alpha, beta])
  _ = fleet.refine(:port(80), [alpha])
  if fleet.block_of(alpha) is some(block) {
    fleet.rename(alpha, gamma)
    for machine in fleet.keys_in(block) { Console.print("{block}: {machine.site} {machine.rack}") }
  }

  move(edit fleet, alpha, beta)
  move(edit fleet, beta, gamma)
  if fleet.separator(gamma, beta) is some(:port(number)) { Console.print("port {number}") }
  Console.print("{sizes(fleet)}")
}
END
expect_release_to_print <<'END'
1: south 1
unknown at 0
taken
port 80
[1, 1]
END
