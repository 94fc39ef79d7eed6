// This file is only here for its proofs. It has no "pub module" line, so the package's users
// can't import it.
//
// The package's claims are each about one call. This proves what follows for a whole history, in
// two accounts, neither of which covers the other.
// - `replay_subsets` takes only subsets, so its keys never change. It proves the spec's rule in the
//   spec's own words, and says exactly when a history is refused. `group` and `count` build on it,
//   since they compare their answers with the keys that were first supplied.
// - `replay_steps` also takes additions, removals and renames. It proves which names are present,
//   and the same rule for them, by tracing each name back through the steps. It says nothing about
//   a history in which a step is refused.
import ./refinable { Partition }

spec fn has<K: Key + Copy + Owned>(partition: Partition<K, Int>, key: K) -> Bool {
  partition.block_of(key) is not none
}

// Histories of subsets alone.

// Presents the subsets in turn, and labels each with its index.
fn replay_subsets<K: Key + Copy + Owned>(keys: [K], subsets: [List<K>]) -> Partition<K, Int> {
  claim fails == subsets.any(subset => subset.any(key => not keys.has(key)))
  claim if succeeds { reflects_subsets(result, keys, subsets) }
  claim if succeeds {
    every key: K { has(result, key) == keys.has(key) }
  }

  var partition = Partition<K, Int>.new(keys)
  for label, subset in subsets {
    invariant every key: K { has(partition, key) == keys.has(key) }
    invariant reflects_subsets(partition, keys, subsets[..label])

    _ = partition.refine(label, subset)
  }

  partition
}

// Two keys share a block exactly when every subset has both or neither. Otherwise their separator
// is the first subset that has just one of them.
spec fn reflects_subsets<K: Key + Copy + Owned>(
  partition: Partition<K, Int>,
  keys: [K],
  subsets: [List<K>],
) -> Bool {
  every a in keys {
    every b in keys {
      (partition.block_of(a) == partition.block_of(b))
          == subsets.all(subset => subset.has(a) == subset.has(b))
        and partition.separator(a, b) returns label
        and label == subsets.find_where(subset => subset.has(a) != subset.has(b))
    }
  }
}

// Lists the blocks' keys after some subsets, as README.md's example does.
fn group<K: Key + Copy + Owned>(keys: [K], subsets: [List<K>]) -> List<List<K>> {
  claim fails == subsets.any(subset => subset.any(key => not keys.has(key)))

  // No key is lost, made up or listed twice, and no group is empty.
  claim if succeeds {
    every key: K { keys.has(key) == result.any(members => members.has(key)) }
  }

  claim if succeeds {
    every members in result { members.size > 0 and members.all_distinct(key => key) }
  }

  // Two keys are in the same group exactly when no subset tells them apart.
  claim if succeeds {
    every i, left in result {
      every j, right in result {
        every a in left {
          every b in right {
            (i == j) == subsets.all(subset => subset.has(a) == subset.has(b))
          }
        }
      }
    }
  }

  partition = replay_subsets(keys, subsets)
  blocks = partition.blocks()
  groups = blocks.map(block => partition.keys_in(block))

  // Each group has the keys of a different block. Without these steps, the last claim is slow.
  prove blocks.all_distinct(block => block)
  prove every i, members in groups {
    every key in members { keys.has(key) and partition.block_of(key) == blocks[i] }
  }

  groups
}

// Counts the keys after some subsets.
fn count<K: Key + Copy + Owned>(keys: [K], subsets: [List<K>]) -> Size {
  claim if succeeds and keys.all_distinct(key => key) { result == keys.size }

  replay_subsets(keys, subsets).key_count()
}

// Histories of every kind of step.

pub type Step<K: Owned> = add(List<K>) | remove(List<K>) | refine(List<K>) | rename(K, K)

// Takes the steps in turn, and labels each subset with its step's index.
fn replay_steps<K: Key + Copy + Owned>(keys: [K], steps: [Step<K>]) -> Partition<K, Int> {
  claim if succeeds {
    every key: K { has(result, key) == is_present(key, keys, steps) }
  }

  claim if succeeds { reflects_steps(result, steps) }

  var partition = Partition<K, Int>.new(keys)
  for label, step in steps {
    invariant every key: K { has(partition, key) == is_present(key, keys, steps[..label]) }

    invariant remembers_steps(partition, steps[..label])

    match step {
      :add(listed) => take_addition(edit partition, listed, steps[..label + 1])
      :remove(listed) => take_removal(edit partition, listed, steps[..label + 1])
      :refine(subset) => take_subset(edit partition, subset, steps[..label + 1])
      :rename(key, new_name) => take_rename(edit partition, key, new_name, steps[..label + 1])
    }
  }

  partition
}

// Two keys that are present share a block exactly when every step included both or neither.
// Otherwise their separator is the first that included just one.
spec fn reflects_steps<K: Key + Copy + Owned>(
  partition: Partition<K, Int>,
  steps: [Step<K>],
) -> Bool {
  every a: K {
    every b: K {
      if has(partition, a) and has(partition, b) {
        (partition.block_of(a) == partition.block_of(b)) == (first_apart(a, b, steps) is none)
          and partition.separator(a, b) returns label
          and label == first_apart(a, b, steps)
      }
    }
  }
}

// What has to hold after each step, for `reflects_steps` to hold at the end. It also gives each
// key's first subset, since that's what separates it from a key that arrives later.
spec fn remembers_steps<K: Key + Copy + Owned>(
  partition: Partition<K, Int>,
  steps: [Step<K>],
) -> Bool {
  (every key: K { partition.first_subset(key) == first_with(key, steps) }) and every a: K {
    every b: K {
      if has(partition, a) and has(partition, b) {
        partition.separator(a, b) returns label and label == first_apart(a, b, steps)
      }
    }
  }
}

// Each of these takes the last of some steps. Proving them apart keeps the searches short.

fn take_addition<K: Key + Copy + Owned>(
  edit partition: Partition<K, Int>,
  listed: [K],
  steps: [Step<K>],
) {
  proved require steps.last() is some(:add(_)), remembers_steps(partition, steps[..steps.size - 1])
  claim if succeeds { remembers_steps(partition, steps) }
  claim if succeeds {
    every key: K {
      has(partition, key) == (has(old partition, key) or listed.has(key))
    }
  }

  spec earlier = steps[..steps.size - 1]
  prove every a: K { first_with(a, steps) == first_with(a, earlier) }
  prove every a: K {
    every b: K { first_apart(a, b, steps) == first_apart(a, b, earlier) }
  }

  _ = partition.add(listed)
}

fn take_removal<K: Key + Copy + Owned>(
  edit partition: Partition<K, Int>,
  listed: [K],
  steps: [Step<K>],
) {
  proved require steps.last() is some(:remove(same)) and identical(same[..], listed)
  proved require remembers_steps(partition, steps[..steps.size - 1])
  claim if succeeds { remembers_steps(partition, steps) }
  claim if succeeds {
    every key: K {
      has(partition, key) == (has(old partition, key) and not listed.has(key))
    }
  }

  _ = partition.remove(listed)
}

fn take_subset<K: Key + Copy + Owned>(
  edit partition: Partition<K, Int>,
  subset: [K],
  steps: [Step<K>],
) {
  proved require steps.last() is some(:refine(same)) and identical(same[..], subset)
  proved require remembers_steps(partition, steps[..steps.size - 1])
  claim if succeeds { remembers_steps(partition, steps) }
  claim every key: K { has(partition, key) == has(old partition, key) }

  _ = partition.refine(steps.size - 1, subset)
}

fn take_rename<K: Key + Copy + Owned>(
  edit partition: Partition<K, Int>,
  key: read K,
  new_name: read K,
  steps: [Step<K>],
) {
  proved require steps.last() is some(:rename(from, to)) and from == key and to == new_name
  proved require remembers_steps(partition, steps[..steps.size - 1])
  claim if succeeds { remembers_steps(partition, steps) }
  claim if succeeds {
    every name: K {
      has(partition, name)
        == (name_before(steps[steps.size - 1], name) is some(was) and has(old partition, was))
    }
  }

  partition.rename(key, copy new_name)
}

spec fn is_present<K: Key + Copy + Owned>(key: K, keys: [K], steps: [Step<K>]) -> Bool {
  last = steps.last() else return keys.has(key)
  if last is :add(listed) and listed.has(key) { return true }
  name_before(last, key) is some(was) and is_present(was, keys, steps[..steps.size - 1])
}

// Whether a step presented a subset that had a key, under the name that it had then, and the key
// hasn't been removed since.
spec fn includes<K: Key + Copy + Owned>(steps: [Step<K>], at: Int, key: K) -> Bool {
  last = steps.last() else return false
  if at >= steps.size - 1 { return at == steps.size - 1 and presents(last, key) }
  name_before(last, key) is some(was) and includes(steps[..steps.size - 1], at, was)
}

// What a key was called before a step, or none if the step left its name without a key.
spec fn name_before<K: Key + Copy + Owned>(step: Step<K>, key: K) -> K? {
  match step {
    :remove(listed) if listed.has(key) => none
    :rename(from, to) if key == to => from
    :rename(from, _) if key == from => none
    else => key
  }
}

spec fn presents<K: Key + Copy + Owned>(step: Step<K>, key: K) -> Bool {
  step is :refine(subset) and subset.has(key)
}

// The first step that includes a key.
spec fn first_with<K: Key + Copy + Owned>(key: K, steps: [Step<K>]) -> Int? {
  claim result is none or includes(steps, result else 0, key)
  claim every at in 0..(result else steps.size) { not includes(steps, at, key) }

  last = try steps.last()
  was = try name_before(last, key)
  if first_with(was, steps[..steps.size - 1]) is some(at) { return at }
  if presents(last, key) { steps.size - 1 } else { none }
}

// The first step that includes just one of two keys.
spec fn first_apart<K: Key + Copy + Owned>(a: K, b: K, steps: [Step<K>]) -> Int? {
  claim if result is some(at) { includes(steps, at, a) != includes(steps, at, b) }
  claim every at in 0..(result else steps.size) { includes(steps, at, a) == includes(steps, at, b) }
  claim if first_with(a, steps) is none { result == first_with(b, steps) }
  claim if first_with(b, steps) is none { result == first_with(a, steps) }

  last = try steps.last()
  a_was = name_before(last, a) else return first_with(b, steps)
  b_was = name_before(last, b) else return first_with(a, steps)
  if first_apart(a_was, b_was, steps[..steps.size - 1]) is some(at) { return at }
  if presents(last, a) != presents(last, b) { steps.size - 1 } else { none }
}

// Generic code is only proved for the types that it's given. These reach every call that
// handles a key, for a number, a text and a record.

pub data Machine { site: Text, rack: u8, roles: List<Text> }

pub fn group_ints(keys: [Int], subsets: [List<Int>]) -> List<List<Int>> { group(keys, subsets) }

pub fn group_texts(keys: [Text], subsets: [List<Text>]) -> List<List<Text>> { group(keys, subsets) }

pub fn group_records(keys: [Machine], subsets: [List<Machine>]) -> List<List<Machine>> {
  group(keys, subsets)
}

pub fn count_ints(keys: [Int], subsets: [List<Int>]) -> Size { count(keys, subsets) }

pub fn count_texts(keys: [Text], subsets: [List<Text>]) -> Size { count(keys, subsets) }

pub fn count_records(keys: [Machine], subsets: [List<Machine>]) -> Size { count(keys, subsets) }

pub fn replay_ints(keys: [Int], steps: [Step<Int>]) -> Partition<Int, Int> {
  replay_steps(keys, steps)
}

pub fn replay_texts(keys: [Text], steps: [Step<Text>]) -> Partition<Text, Int> {
  replay_steps(keys, steps)
}

pub fn replay_records(keys: [Machine], steps: [Step<Machine>]) -> Partition<Machine, Int> {
  replay_steps(keys, steps)
}
