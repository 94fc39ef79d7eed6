// Adds, removes and renames about a million keys, checks the answers and prints the times. Each job
// needs about a second, and would take minutes if a call's time grew with the history.
import random
import refinable { BlockId, Partition }
import ./shared/jobs { run }

const time_limit = 10s

// Each block is split from the one before, and then all but the first and the last end.
fn outlives_a_chain() -> Bool {
  var chain = Partition<Int, Int>.new([0])
  for i in 1..=300_000 {
    _ = chain.add([3 * i - 2, 3 * i - 1, 3 * i])
    _ = chain.refine(i, [3 * i - 3, 3 * i - 2, 3 * i - 1])
  }

  if chain.blocks() != List.filled_by(300_001, id => BlockId(id)) { return false }
  for key in 0..900_000 {
    if chain.separator(900_000, key) != key / 3 + 1 { return false }
  }

  for key in 1..900_000 { _ = chain.remove([key]) }
  ends: List<BlockId> = [BlockId(0), BlockId(300_000)]
  ends.flat_map(block => chain.keys_in(block)) == [0, 900_000]
    and chain.separator(0, 900_000) == 1
    and every _ in 0..100_000 { chain.blocks() == ends }
}

// The ended blocks are too few to outnumber the keys, and end in no particular order.
fn lists_past_ended_blocks() -> Bool {
  var keys = List.filled_by(1 << 20, key => key), rng = random.new(1)
  var groups = Partition<Int, Int>.new(keys)
  for key in 0..300_000 { _ = groups.refine(key, [key]) }
  rng.shuffle(edit keys[1..300_000])
  groups.remove(keys[1..300_000]) == keys[1..300_000].map(key => BlockId(key + 1))
    and every _ in 0..100_000 { groups.blocks() == [BlockId(1), BlockId(0)] }
}

// A million customers leave one at a time, and a newcomer takes each one's place.
fn replaces_every_key() -> Bool {
  names = List.filled_by(2 << 20, n => "customer-{n}")
  leavers = names[..1 << 20]
  newcomers = names[1 << 20..]
  var customers = Partition<Text, Int>.new(leavers)
  _ = customers.refine(0, leavers)
  for turn in 0..leavers.size {
    _ = customers.remove(leavers[turn..turn + 1])
    _ = customers.add(newcomers[turn..turn + 1])
  }

  customers.blocks() == [BlockId(1)] and customers.keys_in(BlockId(1)) == newcomers
}

// Every key of two large blocks is renamed, and then one goes back and forth.
fn renames_every_key() -> Bool {
  million = 1_000_000
  evens = List.filled_by(million / 2, n => 2 * n)
  var numbers = Partition<Int, Int>.new(List.filled_by(million, key => key))
  _ = numbers.refine(7, evens)
  for key in 0..million { numbers.rename(key, key + million) }
  for _ in 0..2 * million {
    numbers.rename(million, -1)
    numbers.rename(-1, million)
  }

  numbers.blocks() == [BlockId(1), BlockId(0)]
    and numbers.keys_in(BlockId(1)).sorted() == evens.map(key => key + million)
    and numbers.keys_in(BlockId(0)).sorted() == evens.map(key => key + million + 1)
    and numbers.separator(million, million + 1) == 7
    and numbers.block_of(0) is none
    and numbers.block_of(-1) is none
    and numbers.id_count() == 2
}

fn main() {
  run("outlive a chain of 300,000 splits", time_limit, outlives_a_chain)
  run("list two blocks with 300,000 ended ones between them", time_limit, lists_past_ended_blocks)
  run("replace a million keys, one at a time", time_limit, replaces_every_key)
  run("rename a million keys, and one four million times more", time_limit, renames_every_key)
}
