// This file is only here for its proofs. It has no "pub module" line, so the package's users
// can't import it.
import cost
import ./refinable { BlockId, Partition, Split }

// Presents the subsets in turn, and labels each with its position.
fn refine_by_all<K: Key + Copy + Owned>(keys: [K], subsets: [List<K>]) -> Partition<K, Int> {
  claim fails == subsets.any(subset => subset.any(key => not keys.has(key)))
  claim if succeeds { reflects(result, keys, subsets) }
  claim if succeeds {
    every key: K { (result.block_of(key) is not none) == keys.has(key) }
  }

  var partition = Partition<K, Int>.new(keys)
  for label, subset in subsets {
    invariant every key: K { (partition.block_of(key) is not none) == keys.has(key) }
    invariant reflects(partition, keys, subsets[..label])

    _ = partition.refine(label, subset)
  }

  partition
}

// Two keys share a block exactly when every subset has both or neither. Otherwise their separator
// is the first subset that has just one of them.
spec fn reflects<K: Key + Copy + Owned>(
  partition: Partition<K, Int>,
  keys: [K],
  subsets: [List<K>],
) -> Bool {
  every a in keys {
    every b in keys {
      (partition.block_of(a) == partition.block_of(b))
          == subsets.all(subset => subset.has(a) == subset.has(b))
        and partition.separator(a, b) returns label
        and label == subsets.find_where(subset => subset.has(a) != subset.has(b))
    }
  }
}

// Generic code is only proved for the types that it's given. These three reach every call that
// handles a key, for a number, a text and a record.

pub data Machine { site: Text, rack: u8, roles: List<Text> }

pub fn group_ints(keys: [Int], subsets: [List<Int>]) -> List<List<Int>> { group(keys, subsets) }

pub fn group_texts(keys: [Text], subsets: [List<Text>]) -> List<List<Text>> { group(keys, subsets) }

pub fn group_records(keys: [Machine], subsets: [List<Machine>]) -> List<List<Machine>> {
  group(keys, subsets)
}

// Lists the blocks' keys after a whole history, as README.md's example does.
fn group<K: Key + Copy + Owned>(keys: [K], subsets: [List<K>]) -> List<List<K>> {
  claim fails == subsets.any(subset => subset.any(key => not keys.has(key)))

  // No key is lost, made up or listed twice, and no group is empty.
  claim if succeeds {
    every key: K { keys.has(key) == result.any(members => members.has(key)) }
  }

  claim if succeeds {
    every members in result { members.size > 0 and members.all_distinct(key => key) }
  }

  // Two keys are in the same group exactly when no subset tells them apart.
  claim if succeeds {
    every i, left in result {
      every j, right in result {
        every a in left {
          every b in right {
            (i == j) == subsets.all(subset => subset.has(a) == subset.has(b))
          }
        }
      }
    }
  }

  partition = refine_by_all(keys, subsets)
  partition.blocks().map(block => partition.keys_in(block))
}

// A refinement's work follows its subset, whatever the partition holds. `refine` can't claim that
// itself, since hashing a key of an unknown type may take any number of steps.
//
// The factor is so large because the prover charges each key for a whole chunk of the parallel
// lookups. The rest of the work has tighter limits, such as the one on `Layout.refine`.
pub fn refine_ints(edit partition: Partition<Int, Int>, label: Int, subset: [Int]) -> List<Split> {
  claim cost.steps() <= 1100 * subset.size

  partition.refine(label, subset)
}

// Finding a key's block and counting take no more work in a large partition than in a small one.
pub fn look_up_and_count(partition: Partition<Int, Int>, key: Int) -> (Size, Size, Size) {
  claim cost.steps() <= 8

  size = if partition.block_of(key) is some(block) { partition.size_of(block) } else { 0 }
  (size, partition.block_count(), partition.key_count())
}

// Listing a block's keys takes work in proportion to that block.
pub fn list_ints(partition: Partition<Int, Int>, block: BlockId) -> List<Int> {
  require Int(block) < partition.block_count()
  claim cost.steps() <= 4 * result.size

  partition.keys_in(block)
}
