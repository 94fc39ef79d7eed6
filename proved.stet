// This file is only here for its proofs. It has no "pub module" line, so the package's users
// can't import it.
import ./refinable { Partition }

// Presents the subsets in turn, and labels each with its position.
fn refine_by_all<K: Key + Copy + Owned>(keys: [K], subsets: [List<K>]) -> Partition<K, Int> {
  claim fails == subsets.any(subset => subset.any(key => not keys.has(key)))
  claim if succeeds { reflects(result, keys, subsets) }
  claim if succeeds {
    every key: K { (result.block_of(key) is not none) == keys.has(key) }
  }

  var partition = Partition<K, Int>.new(keys)
  for label, subset in subsets {
    invariant every key: K { (partition.block_of(key) is not none) == keys.has(key) }
    invariant reflects(partition, keys, subsets[..label])

    _ = partition.refine(label, subset)
  }

  partition
}

// Two keys share a block exactly when every subset has both or neither. Otherwise their separator
// is the first subset that has just one of them.
spec fn reflects<K: Key + Copy + Owned>(
  partition: Partition<K, Int>,
  keys: [K],
  subsets: [List<K>],
) -> Bool {
  every a in keys {
    every b in keys {
      (partition.block_of(a) == partition.block_of(b))
          == subsets.all(subset => subset.has(a) == subset.has(b))
        and partition.separator(a, b) returns label
        and label == subsets.find_where(subset => subset.has(a) != subset.has(b))
    }
  }
}

// Generic code is only proved for the types that it's given. These reach every call that
// handles a key, for a number, a text and a record.

pub data Machine { site: Text, rack: u8, roles: List<Text> }

pub fn group_ints(keys: [Int], subsets: [List<Int>]) -> List<List<Int>> { group(keys, subsets) }

pub fn group_texts(keys: [Text], subsets: [List<Text>]) -> List<List<Text>> { group(keys, subsets) }

pub fn group_records(keys: [Machine], subsets: [List<Machine>]) -> List<List<Machine>> {
  group(keys, subsets)
}

pub fn count_ints(keys: [Int], subsets: [List<Int>]) -> Size { count(keys, subsets) }

pub fn count_texts(keys: [Text], subsets: [List<Text>]) -> Size { count(keys, subsets) }

pub fn count_records(keys: [Machine], subsets: [List<Machine>]) -> Size { count(keys, subsets) }

// Counts the keys after a whole history.
fn count<K: Key + Copy + Owned>(keys: [K], subsets: [List<K>]) -> Size {
  claim if succeeds and keys.all_distinct(key => key) { result == keys.size }

  refine_by_all(keys, subsets).key_count()
}

// Lists the blocks' keys after a whole history, as README.md's example does.
fn group<K: Key + Copy + Owned>(keys: [K], subsets: [List<K>]) -> List<List<K>> {
  claim fails == subsets.any(subset => subset.any(key => not keys.has(key)))

  // No key is lost, made up or listed twice, and no group is empty.
  claim if succeeds {
    every key: K { keys.has(key) == result.any(members => members.has(key)) }
  }

  claim if succeeds {
    every members in result { members.size > 0 and members.all_distinct(key => key) }
  }

  // Two keys are in the same group exactly when no subset tells them apart.
  claim if succeeds {
    every i, left in result {
      every j, right in result {
        every a in left {
          every b in right {
            (i == j) == subsets.all(subset => subset.has(a) == subset.has(b))
          }
        }
      }
    }
  }

  partition = refine_by_all(keys, subsets)
  partition.blocks().map(block => partition.keys_in(block))
}
