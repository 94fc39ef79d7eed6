// Worked examples of keys that arrive and leave.
import refinable { Addition, BlockId, Partition }

// Shows the blocks in order, as in "1: Ann; 0: Bo Cy".
fn shown<K: Key + Copy + Owned + Ordered + Shown>(partition: Partition<K>) -> Text {
  partition.blocks()
    .map(block => "{block}: {partition.keys_in(block).sorted().map(key => "{key}").join(" ")}")
    .join("; ")
}

const nothing_new = Addition { new_keys: 0, block: none, is_new_block: false }

fn joined(new_keys: Size, block: Size) -> Addition {
  Addition { new_keys, block: BlockId(block), is_new_block: false }
}

fn made(new_keys: Size, block: Size) -> Addition {
  Addition { new_keys, block: BlockId(block), is_new_block: true }
}

test "a new key joins those that have been in no subset, and an old one stays where it is" {
  var people = Partition<Text>.new(["Ann", "Bo", "Cy"])
  _ = people.refine("tea", ["Ann"])
  expect people.add(["Di", "Bo", "Di"]) == joined(1, 0)
  expect shown(people) == "1: Ann; 0: Bo Cy Di"
  expect people.separator("Ann", "Di") == "tea" and people.separator("Bo", "Di") is none
  expect people.add(["Ann"]) == nothing_new
  expect people.add([]) == nothing_new
  expect shown(people) == "1: Ann; 0: Bo Cy Di" and people.key_count() == 4
}

test "a subset that split nothing separates its keys from those that arrive later" {
  var people = Partition<Text>.new(["Ann", "Bo"])
  expect people.refine("welcome", ["Ann", "Bo"]).is_empty()
  expect people.refine("reminder", ["Ann", "Bo"]).is_empty()
  _ = people.refine("tea", ["Ann"])
  expect people.add(["Cy"]) == made(1, 2)
  expect people.refine("jam", ["Cy"]).is_empty()
  expect people.add(["Di"]) == made(1, 3)
  expect shown(people) == "1: Ann; 0: Bo; 2: Cy; 3: Di"
  expect people.separator("Ann", "Bo") == "tea"
  expect people.separator(each("Ann", "Bo"), each("Cy", "Di")) == "welcome"
  expect people.separator("Cy", "Di") == "jam"
}
