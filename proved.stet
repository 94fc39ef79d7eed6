// This file is only here for its proof, which covers a whole history of subsets. It has no
// "pub module" line, so the package's users can't import it.
import ./refinable { Partition }

// Presents the subsets in turn, and labels each with its position.
pub fn refine_by_all(keys: [Text], subsets: [List<Text>]) -> Partition<Text, Int> {
  claim fails == subsets.any(subset => subset.any(key => not keys.has(key)))
  claim if succeeds { reflects(result, keys, subsets) }

  var partition = Partition<Text, Int>.new(keys)
  for label, subset in subsets {
    invariant every key: Text { (partition.block_of(key) is not none) == keys.has(key) }
    invariant reflects(partition, keys, subsets[..label])

    _ = partition.refine(label, subset)
  }

  partition
}

// Two keys share a block exactly when every subset has both or neither. Otherwise their separator
// is the first subset that has just one of them.
spec fn reflects(partition: Partition<Text, Int>, keys: [Text], subsets: [List<Text>]) -> Bool {
  every a in keys {
    every b in keys {
      (partition.block_of(a) == partition.block_of(b))
          == subsets.all(subset => subset.has(a) == subset.has(b))
        and partition.separator(a, b) returns label
        and label == subsets.find_where(subset => subset.has(a) != subset.has(b))
    }
  }
}
