// Takes subsets of every size around the thresholds through `refine`'s parallel lookups, on real
// threads. The tests run those lookups in order, and the proofs assume that it makes no difference.
import random
import refinable { BlockId, Partition, Split }

// With this many keys, a subset of 128 is looked up in parallel. With one fewer, it takes 512.
const many_keys = 1 << 18

data Machine { site: Text, rack: u8, roles: List<Text> }
data WrongAnswer { job: Text, keys: Size, subset: Size }

fn machine(n: Int) -> Machine {
  Machine { site: "site-{n / 200}", rack: u8(n % 100), roles: ["role-{n / 100 % 2}"] }
}

// Whether a subset of keys from block 0, which is far larger, is split off as it was given.
fn splits_off<K: Key + Copy + Owned>(edit partition: Partition<K, Int>, subset: [K]) -> Bool {
  smaller = BlockId(partition.block_count())
  splits = partition.refine(subset.size, subset)
  splits == [Split { larger: BlockId(0), smaller, smaller_side: :inside }]
    and Set.of(partition.keys_in(smaller)) == Set.of(subset)
}

// Whether a subset is refused for its first unknown key, when the threads that have later ones may
// well find theirs sooner.
fn refuses<K: Key + Copy + Owned>(
  edit partition: Partition<K, Int>,
  subset: [K],
  unknown: read K,
  first: Size,
) -> Bool {
  var spoiled = copy subset
  for at in first..subset.size by 7 { spoiled[at] = copy unknown }
  blocks = partition.block_count()
  _ = partition.refine(subset.size, spoiled) catch e {
    return e.index == first and partition.block_count() == blocks
  }

  false
}

fn check_keys<K: Key + Copy + Owned>(name: Str, count: Size, make_key: fn(Int) -> K) {
  var keys = List.filled_by(count, n => make_key(n)), rng = random.new(1), used: Size = 0
  var partition = Partition<K, Int>.new(keys)
  unknown = make_key(count)
  rng.shuffle(edit keys)

  // The chunks stop growing at 16,384 keys. Each subset has keys that no earlier one had.
  for size in [16_383, 16_384, 16_385] + List.filled_by(400, n => 120 + n) {
    subset = keys[used..used + size]
    used += size
    for first in [0, rng.below(size), size - 1] {
      if not refuses(edit partition, subset, unknown, first) {
        fail WrongAnswer { job: "refuse {name}", keys: count, subset: size }
      }
    }

    if not splits_off(edit partition, subset) {
      fail WrongAnswer { job: "split {name}", keys: count, subset: size }
    }
  }
}

fn main() {
  for count in [many_keys - 1, many_keys] {
    check_keys("numbers", count, n => 7 * n - 100)
    check_keys("texts", count, n => "customer-{n}@example.com")
    check_keys("records", count, n => machine(n))
  }
}
