// Worked examples of keys that are renamed.
import refinable { BlockId, NameTaken, Partition, UnknownKey }
import ./helpers { joined, made, shown }

test "a renamed key keeps its block and its separators" {
  var people = Partition<Text>.new(["Ann", "Bo", "Cy", "Di"])
  _ = people.refine("tea", ["Ann", "Bo"])
  _ = people.refine("jam", ["Ann"])
  people.rename("Ann", "Anna")
  expect shown(people) == "2: Anna; 1: Bo; 0: Cy Di"
  expect people.separator("Anna", "Bo") == "jam" and people.separator("Anna", "Cy") == "tea"
  expect people.block_of("Ann") is none
  expect people.key_count() == 4 and people.block_count() == 3 and people.id_count() == 3
}

test "every call knows a key by its new name, and none by the old" {
  var people = Partition<Text>.new(["Ann", "Bo", "Cy"])
  people.rename("Bo", "Rob")
  expect people.refine("tea", ["Ann", "Bo"]) fails UnknownKey { index: 1 }
  expect people.remove(["Bo"]) fails UnknownKey { index: 0 }
  expect people.separator("Ann", "Bo") fails UnknownKey { index: 1 }
  expect people.rename("Bo", "Bob") fails UnknownKey { index: 0 }
  expect people.block_of("Bob") is none

  _ = people.refine("tea", ["Ann", "Rob"])
  expect shown(people) == "0: Ann Rob; 1: Cy"
  expect people.remove(["Rob", "Ann"]) == [BlockId(0)]
}

test "an old name that's added is a new key with no past" {
  var people = Partition<Text>.new(["Ann", "Bo"])
  expect people.refine("welcome", ["Ann", "Bo"]).is_empty()
  people.rename("Ann", "Anna")
  expect people.add(["Ann"]) == made(1, 1)
  expect people.separator("Anna", "Ann") == "welcome"

  people.rename("Ann", "Cy")
  expect people.add(["Di"]) == joined(1, 1)
  expect shown(people) == "0: Anna Bo; 1: Cy Di"
}

test "a removed name brings no past back, and a rename to the same name changes nothing" {
  var people = Partition<Text>.new(["Ann", "Bo", "Cy"])
  _ = people.refine("tea", ["Ann"])
  _ = people.refine("jam", ["Bo"])
  expect shown(people) == "1: Ann; 2: Bo; 0: Cy"
  expect people.remove(["Ann"]) == [BlockId(1)]

  renames: List<(Text, Text)> = [("Bo", "Ann"), ("Cy", "Cy")]
  for (name, new_name) in renames {
    people.rename(name, new_name)
    expect shown(people) == "2: Ann; 0: Cy" and people.size_of(BlockId(1)) == 0
    expect people.separator("Ann", "Cy") == "jam"
  }
}

test "two keys can swap names by way of a third" {
  var people = Partition<Text>.new(["Ann", "Bo", "Cy"])
  _ = people.refine("tea", ["Ann"])
  _ = people.refine("jam", ["Bo"])
  people.rename("Ann", "Spare")
  people.rename("Bo", "Ann")
  people.rename("Spare", "Bo")
  expect shown(people) == "1: Bo; 2: Ann; 0: Cy"
  expect people.separator("Ann", "Cy") == "jam" and people.separator("Bo", "Cy") == "tea"
  expect people.block_of("Spare") is none and people.id_count() == 3
}

test "a name that another key has is refused, in the same block or another" {
  var people = Partition<Text>.new(["Ann", "Bo", "Cy"])
  _ = people.refine("tea", ["Ann"])
  expect people.rename("Bo", each("Ann", "Cy")) fails NameTaken {}
  expect shown(people) == "1: Ann; 0: Bo Cy" and people.separator("Ann", "Bo") == "tea"
}

test "an unknown key is refused as that, whatever the new name is" {
  var people = Partition<Text>.new(["Ann"])
  expect people.rename("Zed", each("Ann", "Yan", "Zed")) fails UnknownKey { index: 0 }
  expect shown(people) == "0: Ann"
}
