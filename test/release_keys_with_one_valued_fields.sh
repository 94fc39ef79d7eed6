#!/bin/sh
# Releases and runs a strict program whose keys have parts with only one value.
. test/shared/project.sh

cat > src/main.stet <<'END'
must not panic
must terminate

import vendor/refinable { Partition }

type Site = north
data Machine { site: Site, rack: u8, extra: () = () }

fn machine(rack: u8) -> Machine { Machine { site: :north, rack } }

fn main() {
  var fleet = Partition<Machine>.new([machine(1), machine(2)])
  _ = fleet.refine("ping", [machine(1)])
  _ = fleet.add([machine(3)])
  fleet.rename(machine(1), machine(4))
  _ = fleet.remove([machine(2)])
  for block in fleet.blocks() { Console.print("{block}: {fleet.keys_in(block)[0].rack}") }
  Console.print(fleet.separator(machine(3), machine(4)) else "nothing")
}
END
expect_release_to_print <<'END'
1: 4
0: 3
ping
END
