#!/bin/sh
# Releases and runs a strict program whose keys arrive and leave, so it has to take `id_count` as
# the limit of the identifiers. It passes on those from `add` and `remove` without testing them.
. test/shared/project.sh
. "$package/test/shared/fleet.sh"

write_fleet_program id_count <<'END'
must not panic
must terminate

import vendor/refinable { BlockId, Partition }

fn stored_size(fleet: Partition<Machine, Probe>, stored: BlockId) -> Size {
  if Int(stored) < fleet.id_count() { fleet.size_of(stored) } else { 0 }
}

fn main() {
  var fleet = Partition<Machine, Probe>.new([alpha, beta])
  _ = fleet.refine(:port(80), [alpha, beta])
  if fleet.add([gamma, alpha]).block is some(block) {
    for machine in fleet.keys_in(block) { Console.print("{block}: {machine.site} {machine.rack}") }
  }

  if fleet.separator(alpha, gamma) is some(:port(number)) { Console.print("port {number}") }
  for block in fleet.remove([beta, alpha]) {
    Console.print("{block} ended, with {fleet.size_of(block)} and {fleet.keys_in(block).size}")
  }

  if fleet.block_of(gamma) is some(block) { Console.print("{fleet.keys_in(block)[0].site}") }
  Console.print("{fleet.block_count()} of {sizes(fleet)}, and {stored_size(fleet, BlockId(1))}")
}
END
expect_release_to_print <<'END'
1: south 1
port 80
0 ended, with 0 and 0
south
1 of [0, 1], and 1
END
