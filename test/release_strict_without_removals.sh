#!/bin/sh
# Releases and runs strict programs that never call `remove`. So they can take `block_count` as the
# limit of the identifiers, and rely on no block being empty.
. test/shared/project.sh
. "$package/test/shared/fleet.sh"

# Its keys never change. It passes on the identifiers from `refine`, `blocks` and `block_of` without
# testing them.
write_fleet_program block_count <<'END'
must not panic
must terminate

import vendor/refinable { BlockId, Partition }

fn first_rack(fleet: Partition<Machine, Probe>, stored: BlockId) -> u8? {
  if Int(stored) < fleet.block_count() { fleet.keys_in(stored)[0].rack } else { none }
}

fn main() {
  var fleet = Partition<Machine, Probe>.new([alpha, beta, gamma])
  for split in fleet.refine(:port(80), [alpha, gamma]) {
    Console.print("split {fleet.size_of(split.larger)} from {fleet.keys_in(split.smaller).size}")
  }

  for block in fleet.blocks() {
    for machine in fleet.keys_in(block) { Console.print("{block}: {machine.site} {machine.rack}") }
  }

  if fleet.block_of(beta) is some(block) { Console.print("beta is one of {fleet.size_of(block)}") }
  if fleet.separator(alpha, beta) is some(:port(number)) { Console.print("port {number}") }
  Console.print("{fleet.key_count()} keys in {fleet.block_count()} blocks")
  if first_rack(fleet, BlockId(1)) is some(rack) { Console.print("{sizes(fleet)}, rack {rack}") }
}
END
expect_release_to_print <<'END'
split 2 from 1
0: north 1
0: south 1
1: north 2
beta is one of 1
port 80
3 keys in 2 blocks
[2, 1], rack 2
END

# It renames, and goes on using an identifier from before the rename without testing it.
write_fleet_program block_count <<'END'
must not panic
must terminate

import vendor/refinable { NameTaken, Partition, UnknownKey }

fn move(edit fleet: Partition<Machine, Probe>, from: Machine, to: Machine) {
  fleet.rename(from, to) catch e {
    match e {
      UnknownKey(unknown) => Console.print("unknown at {unknown.index}")
      NameTaken(_) => Console.print("taken")
    }
  }
}

fn main() {
  var fleet = Partition<Machine, Probe>.new([alpha, beta])
  _ = fleet.refine(:port(80), [alpha])
  if fleet.block_of(alpha) is some(block) {
    fleet.rename(alpha, gamma)
    for machine in fleet.keys_in(block) { Console.print("{block}: {machine.site} {machine.rack}") }
  }

  move(edit fleet, alpha, beta)
  move(edit fleet, beta, gamma)
  if fleet.separator(gamma, beta) is some(:port(number)) { Console.print("port {number}") }
  Console.print("{sizes(fleet)}")
}
END
expect_release_to_print <<'END'
1: south 1
unknown at 0
taken
port 80
[1, 1]
END
