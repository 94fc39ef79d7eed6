// This file is only here for its proofs. It has no "pub module" line, so the package's users
// can't import it.
import cost
import ./refinable { BlockId, Partition, Split }

// Presents the subsets in turn, and labels each with its position.
pub fn refine_by_all(keys: [Text], subsets: [List<Text>]) -> Partition<Text, Int> {
  claim fails == subsets.any(subset => subset.any(key => not keys.has(key)))
  claim if succeeds { reflects(result, keys, subsets) }

  var partition = Partition<Text, Int>.new(keys)
  for label, subset in subsets {
    invariant every key: Text { (partition.block_of(key) is not none) == keys.has(key) }
    invariant reflects(partition, keys, subsets[..label])

    _ = partition.refine(label, subset)
  }

  partition
}

// Two keys share a block exactly when every subset has both or neither. Otherwise their separator
// is the first subset that has just one of them.
spec fn reflects(partition: Partition<Text, Int>, keys: [Text], subsets: [List<Text>]) -> Bool {
  every a in keys {
    every b in keys {
      (partition.block_of(a) == partition.block_of(b))
          == subsets.all(subset => subset.has(a) == subset.has(b))
        and partition.separator(a, b) returns label
        and label == subsets.find_where(subset => subset.has(a) != subset.has(b))
    }
  }
}

// A refinement's work follows its subset, whatever the partition holds. `refine` can't claim that
// itself, since hashing a key of an unknown type may take any number of steps.
//
// The factor is so large because the prover charges each key for a whole chunk of the parallel
// lookups. The rest of the work has tighter limits, such as the one on `Layout.refine`.
pub fn refine_ints(edit partition: Partition<Int, Int>, label: Int, subset: [Int]) -> List<Split> {
  claim cost.steps() <= 1100 * subset.size

  partition.refine(label, subset)
}

// Finding a key's block and counting take no more work in a large partition than in a small one.
pub fn look_up_and_count(partition: Partition<Int, Int>, key: Int) -> (Size, Size, Size) {
  claim cost.steps() <= 8

  size = if partition.block_of(key) is some(block) { partition.size_of(block) } else { 0 }
  (size, partition.block_count(), partition.key_count())
}

// Listing a block's keys takes work in proportion to that block.
pub fn list_ints(partition: Partition<Int, Int>, block: BlockId) -> List<Int> {
  require Int(block) < partition.block_count()
  claim cost.steps() <= 4 * result.size

  partition.keys_in(block)
}
