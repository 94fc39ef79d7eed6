# Writes the standard input to src/main.stet, followed by the types and machines that the strict
# programs share.
#
# The argument is the call that `sizes` takes as the limit of the identifiers: `block_count` or
# `id_count`. The release has to prove that every block is below it.
write_fleet_program() {
  cat > src/main.stet
  cat >> src/main.stet <<END

data Machine { site: Text, rack: u8 }
type Probe = ping | port(u16)

const alpha = Machine { site: "north", rack: 1 }
const beta = Machine { site: "north", rack: 2 }
const gamma = Machine { site: "south", rack: 1 }

fn sizes(fleet: Partition<Machine, Probe>) -> List<Size> {
  var found = List<Size>.filled(fleet.$1(), 0)
  for block in fleet.blocks() { found[Int(block)] = fleet.size_of(block) }
  found
}
END
}
