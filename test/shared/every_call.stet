import refinable { Addition, BlockId, Partition }

pub data WrongAnswer { call: Text }

// Makes each of the package's calls, so that `stet prove` has to prove all of its claims for these
// types of key and label, as an importer's release may. It only needs one value of each.
pub fn make_every_call<K: Key + Copy + Owned, Label: Owned>(key: read K, take label: Label) {
  first = BlockId(0)
  second = BlockId(1)
  var partition = Partition<K, Label>.new([key, key])
  confirm("key_count", partition.key_count() == 1)
  confirm("refine", partition.refine(label, [key]).is_empty())
  partition.rename(key, copy key)
  confirm("separator", partition.separator(key, key) is none)
  confirm("remove", partition.remove([key]) == [first])
  addition = partition.add([key])
  confirm("add", addition == Addition { new_keys: 1, block: second, is_new_block: true })
  confirm("block_of", partition.block_of(key) == second)
  confirm("blocks", partition.blocks() == [second])
  confirm("keys_in", partition.keys_in(second) == [key])
  confirm("size_of", partition.size_of(second) == 1)
  confirm("block_count", partition.block_count() == 1)
  confirm("id_count", partition.id_count() == 2)
}

fn confirm(call: Str, is_right: Bool) {
  if not is_right { fail WrongAnswer { call } }
}
