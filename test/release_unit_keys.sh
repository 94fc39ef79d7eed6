#!/bin/sh
# Releases and runs programs whose keys are of the unit type.
. test/shared/project.sh

cat > src/main.stet <<'END'
import vendor/refinable { Partition }

fn main() {
  var units = Partition<()>.new([])
  Console.print("{units.add([()]).new_keys}")
}
END
echo 1 | expect_release_to_print

cat > src/main.stet <<'END'
must not panic
must terminate

import vendor/refinable { Partition }

fn main() {
  var units = Partition<()>.new([(), ()])
  Console.print("{units.key_count()} key")
  _ = units.refine("tea", [()])
  units.rename((), ())
  Console.print(units.separator((), ()) else "nothing")
  Console.print("{units.remove([()])} ended")
  addition = units.add([()])
  if addition.block is some(block) {
    Console.print("{block} is new: {addition.is_new_block}, of size {units.size_of(block)}")
  }

  Console.print("{units.blocks()} of {units.id_count()}")
}
END
expect_release_to_print <<'END'
1 key
nothing
[0] ended
1 is new: true, of size 1
[1] of 2
END
