// Worked examples of keys that arrive and leave.
import refinable { BlockId, Partition, Split, UnknownKey }
import ./helpers { joined, made, nothing_new, shown }

test "a new key joins those that have been in no subset, and an old one stays where it is" {
  var people = Partition<Text>.new(["Ann", "Bo", "Cy"])
  _ = people.refine("tea", ["Ann"])
  expect people.add(["Di", "Bo", "Di"]) == joined(1, 0)
  expect shown(people) == "1: Ann; 0: Bo Cy Di"
  expect people.separator("Ann", "Di") == "tea" and people.separator("Bo", "Di") is none
  expect people.add(["Ann"]) == nothing_new
  expect people.add([]) == nothing_new
  expect people.remove([]).is_empty()
  expect shown(people) == "1: Ann; 0: Bo Cy Di" and people.key_count() == 4
}

test "a subset that split nothing separates its keys from those that arrive later" {
  var people = Partition<Text>.new(["Ann", "Bo"])
  expect people.refine("welcome", ["Ann", "Bo"]).is_empty()
  expect people.refine("reminder", ["Ann", "Bo"]).is_empty()
  _ = people.refine("tea", ["Ann"])
  expect people.add(["Cy"]) == made(1, 2)
  expect people.refine("jam", ["Cy"]).is_empty()
  expect people.add(["Di"]) == made(1, 3)
  expect shown(people) == "1: Ann; 0: Bo; 2: Cy; 3: Di"
  expect people.separator("Ann", "Bo") == "tea"
  expect people.separator(each("Ann", "Bo"), each("Cy", "Di")) == "welcome"
  expect people.separator("Cy", "Di") == "jam"
}

test "one subset can split a block, and also be the first to include all of another" {
  var people = Partition<Text>.new(["Ann", "Bo", "Cy", "Di"])
  _ = people.refine("tea", ["Ann", "Bo"])
  expect people.refine("jam", ["Di", "Cy", "Ann"])
    == [Split { larger: BlockId(1), smaller: BlockId(2), smaller_side: :inside }]
  expect people.add(["Ed"]) == made(1, 3)
  expect shown(people) == "2: Ann; 1: Bo; 0: Cy Di; 3: Ed"
  expect people.separator("Cy", "Ed") == "jam"
  expect people.separator(each("Ann", "Bo"), "Ed") == "tea"
}

test "a partition can start with no keys, and lose them all" {
  var people = Partition<Text>.new([])
  expect people.add(["Ann", "Bo"]) == made(2, 0)
  expect people.remove(["Bo", "Ann"]) == [BlockId(0)]
  expect people.key_count() == 0 and people.block_count() == 0 and people.blocks().is_empty()
  expect people.add(["Ann"]) == made(1, 1)
  expect people.block_count() == 1 and people.id_count() == 2
}

test "a block ends with its last key, and a key that returns has no past" {
  var people = Partition<Text>.new(["Ann", "Bo", "Cy", "Di", "Ed"])
  _ = people.refine("tea", ["Ann", "Bo", "Cy"])
  _ = people.refine("jam", ["Bo"])
  expect shown(people) == "2: Bo; 0: Ann Cy; 1: Di Ed"

  expect people.remove(["Cy", "Ann", "Cy"]) == [BlockId(0)]
  expect people.size_of(BlockId(0)) == 0 and people.keys_in(BlockId(0)).is_empty()
  expect people.key_count() == 3 and people.block_count() == 2
  expect people.separator("Bo", "Di") == "tea"

  expect people.add(["Ann"]) == joined(1, 1)
  expect people.separator("Ann", "Bo") == "tea" and people.separator("Ann", "Di") is none

  _ = people.refine("oil", ["Di"])
  expect shown(people) == "2: Bo; 3: Di; 1: Ann Ed"
  expect people.remove(["Ed", "Bo", "Di", "Ann"]) == [BlockId(1), BlockId(2), BlockId(3)]
}

test "a removal with an unknown key is refused, and a removed key is unknown to every call" {
  var people = Partition<Text>.new(["Ann", "Bo", "Cy"])
  expect people.remove(["Bo", "Zed", "Yan"]) fails UnknownKey { index: 1 }
  expect shown(people) == "0: Ann Bo Cy"

  expect people.remove(["Bo"]).is_empty()
  expect people.block_of("Bo") is none
  expect people.refine("tea", ["Ann", "Bo"]) fails UnknownKey { index: 1 }
  expect people.separator("Bo", "Ann") fails UnknownKey { index: 0 }
  expect people.remove(["Bo"]) fails UnknownKey { index: 0 }

  expect people.add(["Di"]) == joined(1, 0)
  expect shown(people) == "0: Ann Cy Di"
}

test "a split's larger part goes by the keys that are present now" {
  var numbers = Partition<Int>.new([1, 2, 3, 4, 5])
  _ = numbers.remove([4, 5])
  expect numbers.refine("a", [1, 2])
    == [Split { larger: BlockId(0), smaller: BlockId(1), smaller_side: :outside }]
  expect shown(numbers) == "0: 1 2; 1: 3"

  expect numbers.add([6, 7, 8]) == joined(3, 1)
  expect numbers.refine("b", [3, 6, 7])
    == [Split { larger: BlockId(1), smaller: BlockId(2), smaller_side: :outside }]
  expect shown(numbers) == "0: 1 2; 1: 3 6 7; 2: 8"
  expect numbers.separator(1, 8) == "a" and numbers.separator(3, 8) == "b"
}

test "a copy's keys arrive and leave on their own" {
  var original = Partition<Text>.new(["Ann", "Bo", "Cy"])
  _ = original.refine("tea", ["Ann"])
  var branch = copy original
  expect branch.remove(["Bo", "Cy"]) == [BlockId(0)]
  expect branch.add(["Di"]) == made(1, 2)
  expect original.add(["Ed"]) == joined(1, 0)
  expect shown(original) == "1: Ann; 0: Bo Cy Ed" and original.id_count() == 2
  expect shown(branch) == "1: Ann; 2: Di" and branch.id_count() == 3
}
