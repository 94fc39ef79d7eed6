import sim
import tasks { StopReport, isolated }

fn grouped<K: Key + Copy + Owned + Ordered, Label: Owned>(
  partition: Partition<K, Label>,
) -> List<List<K>> {
  partition.blocks().map(block => partition.keys_in(block).sorted())
}

fn split(larger: Size, smaller: Size, smaller_side: Side) -> Split {
  Split { larger: BlockId(larger), smaller: BlockId(smaller), smaller_side }
}

// Starting out.

test "all of the keys start in block 0" {
  pets = Partition<Text>.new(["cat", "dog", "eel"])
  expect pets.blocks() == [BlockId(0)]
  expect pets.block_of("dog") == BlockId(0)
  expect pets.size_of(BlockId(0)) == 3
  expect pets.keys_in(BlockId(0)).sorted() == ["cat", "dog", "eel"]
}

test "a key that was never supplied is in no block" {
  expect Partition<Text>.new(["cat"]).block_of("cow") is none
}

test "a key that's supplied twice counts once" {
  pets = Partition<Text>.new(["cat", "dog", "cat"])
  expect pets.key_count() == 2
  expect pets.keys_in(BlockId(0)).sorted() == ["cat", "dog"]
}

test "with no keys there are no blocks" {
  nothing = Partition<Int>.new([])
  expect nothing.block_count() == 0 and nothing.blocks().is_empty()
}

// Refining.

test "a small subset gets the new identifier, and goes first" {
  var numbers = Partition<Int>.new([1, 2, 3, 4, 5])
  expect numbers.refine("subset", [4, 2]) == [split(0, 1, :inside)]
  expect grouped(numbers) == [[2, 4], [1, 3, 5]]
  expect numbers.blocks() == [BlockId(1), BlockId(0)]
}

test "a large subset keeps the old identifier, and goes first too" {
  var numbers = Partition<Int>.new([1, 2, 3, 4, 5])
  expect numbers.refine("subset", [5, 3, 2]) == [split(0, 1, :outside)]
  expect grouped(numbers) == [[2, 3, 5], [1, 4]]
  expect numbers.blocks() == [BlockId(0), BlockId(1)]
}

test "in a tie, the part outside the subset keeps the identifier" {
  var numbers = Partition<Int>.new([1, 2])
  expect numbers.refine("subset", [2]) == [split(0, 1, :inside)]
  expect numbers.block_of(1) == BlockId(0)
}

test "splits are reported in the order that the subset names their blocks" {
  var numbers = Partition<Int>.new([1, 2, 3, 4, 5])
  _ = numbers.refine("subset", [1, 2])
  expect numbers.refine("subset", [5, 1, 4]) == [split(0, 2, :outside), split(1, 3, :inside)]
  expect grouped(numbers) == [[1], [2], [4, 5], [3]]
}

test "a subset that's made of whole blocks splits nothing" {
  var numbers = Partition<Int>.new([1, 2, 3])
  _ = numbers.refine("subset", [1])
  subsets: List<List<Int>> = [[], [1], [3, 2], [3, 2, 1]]
  for subset in subsets { expect numbers.refine("subset", subset).is_empty() }
  expect grouped(numbers) == [[1], [2, 3]]
}

test "a key that's repeated in a subset counts once" {
  var numbers = Partition<Int>.new([1, 2, 3])
  expect numbers.refine("subset", [3, 3, 3]) == [split(0, 1, :inside)]
  expect grouped(numbers) == [[3], [1, 2]]
}

test "a subset with an unknown key is refused, and leaves no trace" {
  var numbers = Partition<Int>.new([1, 2, 3])
  expect numbers.refine("subset", [3, 9, 8]) fails UnknownKey { index: 1 }
  expect numbers.keys_in(BlockId(0)) == [1, 2, 3]
  expect numbers.refine("subset", [2]) == [split(0, 1, :inside)]
  expect grouped(numbers) == [[2], [1, 3]]
}

test "a large subset is refused for the first of its unknown keys" {
  keys = List.filled_by(1000, key => key)
  var numbers = Partition<Int>.new(keys), subset = copy keys
  first = each(0, 499, 998)
  (subset[first], subset[999]) = (-1, -2)
  expect numbers.refine("subset", subset) fails UnknownKey { index } and index == first
  expect numbers.keys_in(BlockId(0)) == keys
}

// Separators, and the subsets that are kept for them.

test "the subset that's named is the first to separate two keys" {
  var pets = Partition<Text>.new(["cat", "dog", "eel", "hen"])
  _ = pets.refine("alive", ["cat", "dog", "eel", "hen"])
  _ = pets.refine("has legs", ["cat", "dog", "hen"])
  _ = pets.refine("has fur", ["cat", "dog"])
  _ = pets.refine("swims", ["eel"])
  expect pets.separator("cat", "eel") == "has legs"
  expect pets.separator("eel", "hen") == "has legs"
  expect pets.separator("hen", "dog") == "has fur"
  expect pets.separator("cat", "dog") is none
  expect pets.separator("cat", "cat") is none
}

test "a label can be used twice" {
  var people = Partition<Text>.new(["Ann", "Bo", "Cy"])
  expect people.refine("tea", ["Ann"]) == [split(0, 1, :inside)]
  expect people.refine("tea", ["Bo"]) == [split(0, 2, :inside)]
  expect people.blocks() == [BlockId(1), BlockId(2), BlockId(0)]
  expect grouped(people) == [["Ann"], ["Bo"], ["Cy"]]
  expect people.separator("Ann", "Bo") == "tea" and people.separator("Bo", "Cy") == "tea"
}

test "a label that's none isn't mistaken for no separator" {
  var numbers = Partition<Int, Text?>.new([1, 2, 3])
  _ = numbers.refine(none, [1])
  expect numbers.blocks() == [BlockId(1), BlockId(0)] and grouped(numbers) == [[1], [2, 3]]
  expect numbers.separator(1, 2) is some(label) and label is none
  expect numbers.separator(2, 3) is none
}

test "the separator is right on either side of the subsets that have a shortcut" {
  count = early_subsets.capacity + 3
  var numbers = Partition<Int, Int>.new(List.filled_by(count + 1, key => key))
  for key in 0..count {
    _ = numbers.refine(key, [key])
    _ = numbers.refine(-1, [key])  // This splits nothing, so it mustn't be counted.
  }

  for b in 0..=count {
    for a in 0..b {
      expect numbers.separator(a, b) == a and numbers.separator(b, a) == a
    }
  }
}

test "an unknown key isn't mistaken for one that was never separated" {
  pets = Partition<Text>.new(["cat"])
  expect pets.separator("cat", "cow") fails UnknownKey { index: 1 }
  expect pets.separator("cow", "cow") fails UnknownKey { index: 0 }
}

test "subsets that split nothing use no memory" {
  var numbers = Partition<Int, Int>.new([1, 2, 3])
  for turn in 0..100 { _ = numbers.refine(turn, [1]) }
  expect numbers.labels == [0]
}

test "a subset that splits nothing is kept if it's the first to include some keys" {
  var numbers = Partition<Int, Int>.new([1, 2, 3])
  for turn, subset in [[1, 1], [2, 3], [3, 2]] { _ = numbers.refine(turn, subset) }
  expect numbers.labels == [0, 1]
}

// Identifiers that were never given out.

fn expect_panics(numbers: Partition<Int>, missing: BlockId) {
  sim.allow_panics(2)
  expect isolated(() => numbers.size_of(missing)) fails StopReport { reason: :panic, .. }
  expect isolated(() => numbers.keys_in(missing)) fails StopReport { reason: :panic, .. }
}

test "a block that doesn't exist is a panic, and not an answer" {
  numbers = Partition<Int>.new(List.filled_by(each(0, 3), key => key))
  expect_panics(numbers, BlockId(each(numbers.block_count(), 1 << 32)))
}

test "an identifier that was never given out is still a panic after a block has ended" {
  var numbers = Partition<Int>.new([1])
  expect numbers.remove([1]) == [BlockId(0)]
  expect_panics(numbers, BlockId(1))
}

// Records as keys, and copies of a partition.

data Machine { site: Text, rack: u8, roles: List<Text> }
type Probe = ping | port(u16)

fn machine(site: Str, rack: u8, role: Str) -> Machine { Machine { site, rack, roles: [role] } }

test "a record is found by its value, and each of its fields counts" {
  web = machine("north", 1, "web")
  others = [machine("south", 1, "web"), machine("north", 2, "web"), machine("north", 1, "mail")]
  var fleet = Partition<Machine, Probe>.new([web, others[0], others[1], others[2], web])
  expect fleet.key_count() == 4
  expect fleet.refine(:port(80), [machine("north", 1, "web")]) == [split(0, 1, :inside)]
  expect fleet.keys_in(BlockId(1)) == [web]
  for other in others { expect fleet.separator(web, other) == Probe.port(80) }
  expect fleet.refine(:ping, [web, machine("north", 1, "dns")]) fails UnknownKey { index: 1 }
}

test "a record can be renamed in one field, and a copy of the partition keeps the old name" {
  web = machine("north", 1, "web")
  moved = machine("north", 2, "web")
  mail = machine("north", 1, "mail")
  var fleet = Partition<Machine, Probe>.new([web, mail])
  _ = fleet.refine(:port(80), [web])
  earlier = copy fleet
  fleet.rename(machine("north", 1, "web"), moved)
  expect fleet.keys_in(BlockId(1)) == [moved] and fleet.separator(moved, mail) == Probe.port(80)
  expect earlier.keys_in(BlockId(1)) == [web] and earlier.block_of(moved) is none
}

test "a partition and its copy are refined independently" {
  // The subsets that follow are either within the separator's shortcut or past it.
  earlier = each(0, early_subsets.capacity)
  var original = Partition<Int>.new(List.filled_by(earlier + 4, key => key))
  for key in 4..earlier + 4 { _ = original.refine("earlier", [key]) }
  groups = grouped(original)

  var branch = copy original
  expect branch.refine("in the copy", [3, 1, 2]) == [split(0, earlier + 1, :outside)]
  expect grouped(original) == groups and original.separator(0, 1) is none

  expect original.refine("in the original", [1]) == [split(0, earlier + 1, :inside)]
  expect grouped(original)[earlier..] == [[1], [0, 2, 3]]
  expect grouped(branch)[earlier..] == [[1, 2, 3], [0]]
  expect original.separator(0, 1) == "in the original" and original.separator(0, 2) is none
  expect branch.separator(0, 1) == "in the copy" and branch.separator(1, 2) is none
}

// The limit on keys ever added.

test "an addition that would pass the limit is refused whole" {
  var numbers = Partition<Int>.new([1, 2])
  _ = numbers.refine("subset", [1, 2])
  expect numbers.add_within([3, 4, 5], 4) fails TooManyKeys {}
  expect grouped(numbers) == [[1, 2]] and numbers.block_of(3) is none

  // Only the new keys count, and each of them once.
  expect numbers.add_within([1, 3, 2, 4, 3], 4).new_keys == 2
  expect numbers.add_within([4, 3], 4).new_keys == 0
  expect numbers.add_within([5], 4) fails TooManyKeys {}
  expect numbers.blocks() == [BlockId(0), BlockId(1)] and grouped(numbers) == [[1, 2], [3, 4]]
}

test "a key that has been removed still counts toward the limit" {
  var numbers = Partition<Int>.new([1, 2])
  _ = numbers.remove([1, 2])
  expect numbers.add_within([1, 2], 3) fails TooManyKeys {}
  expect numbers.add_within([1], 3).new_keys == 1
}

test "a rename doesn't count toward the limit" {
  var numbers = Partition<Int>.new([1, 2])
  numbers.rename(1, 3)
  expect numbers.add_within([1], 3).new_keys == 1
  numbers.rename(2, 4)
  expect numbers.add_within([2], 3) fails TooManyKeys {}
  expect grouped(numbers) == [[1, 3, 4]]
}

test "a renamed entry keeps its number, whether or not its Map is full" {
  var names = List.filled_by(each(1, 2, 5), n => "name-{n}")
  var keys = Map.of(names, name => (copy name, prefetch_target()))
  at = each(0..names.size)
  rename_entry(edit keys, names[at], "new", u32(names.size + each(0, 1)))
  names[at] = "new"
  expect keys.keys() == names
  for number, name in names { expect keys.position(name) == number }
}

// The failures' messages.

expect "{TooManyKeys {}}" == "a partition can't be given more than 4294967295 keys in all"
expect "{NameTaken {}}" == "another key in the partition already has the new name"
expect "{UnknownKey { index: 2 }}" == "the key at index 2 isn't in the partition"
