// Runs a million keys through each call, checks the answers and prints the times. A call whose time
// grew with the size of a block or of the history would take minutes here, where each job needs
// about a second. test/growth.stet is the finer check.
import random
import refinable { BlockId, Partition }
import ./shared/jobs { run }

const bits = 20
const size = 1 << bits
const time_limit = 30s

fn main() {
  var keys = List.filled_by(size, key => key), rng = random.new(1)
  var peeled = Partition<Int, Int>.new(keys), halved = Partition<Int, Int>.new(keys)
  rng.shuffle(edit keys)

  run("split one key at a time off a large block", time_limit, () => {
    for turn, key in keys { _ = peeled.refine(turn, [key]) }
    peeled.block_count() == size and peeled.block_of(keys[size - 1]) == BlockId(0)
  })

  run("name a million separators in a history of a million subsets", time_limit, () => {
    every turn in 0..size - 1 { peeled.separator(keys[size - 1], keys[turn]) == turn }
  })

  subsets = List.filled_by(bits, bit => keys.filter(key => (key >> bit) & 1 == 1))
  run("halve every block, with 20 subsets of half a million keys", time_limit, () => {
    for bit, subset in subsets { _ = halved.refine(bit, subset) }
    halved.block_count() == size
  })

  // The tests run a parallel loop in order, but here threads race to find an unknown key.
  run("refuse a subset for the first of half a million unknown keys", time_limit, () => {
    first = size / 2 - 1
    subset = List.filled_by(size, at => if at < first { keys[at] } else { -1 })
    _ = halved.refine(bits, subset) catch e { return e.index == first }
    false
  })

  run("name a million separators in the deepest tree", time_limit, () => {
    every at in 1..size {
      halved.separator(keys[at - 1], keys[at]) == Int(u64(keys[at - 1] ^ keys[at]).trailing_zeros())
    }
  })

  run("list a million blocks and their keys", time_limit, () => {
    peeled.blocks().flat_map(block => peeled.keys_in(block)) == keys
  })
}
