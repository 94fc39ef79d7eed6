test "all of the keys start in block 0" {
  pets = Partition<Text>.new(["cat", "dog", "eel"])
  expect pets.blocks() == [BlockId(0)]
  expect pets.block_of("dog") == BlockId(0)
  expect pets.size_of(BlockId(0)) == 3
  expect pets.keys_in(BlockId(0)).sorted() == ["cat", "dog", "eel"]
}

test "a key that was never supplied is in no block" {
  expect Partition<Text>.new(["cat"]).block_of("cow") is none
}

test "a key that's supplied twice counts once" {
  pets = Partition<Text>.new(["cat", "dog", "cat"])
  expect pets.key_count() == 2
  expect pets.keys_in(BlockId(0)).sorted() == ["cat", "dog"]
}

test "with no keys there are no blocks" {
  nothing = Partition<Int>.new([])
  expect nothing.block_count() == 0 and nothing.blocks().is_empty()
}
