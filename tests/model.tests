// Compares the package with a slow model that's written from the spec's words.
import random
import refinable { Addition, BlockId, NameTaken, Partition, Split, UnknownKey }

data Block { id: Int, keys: List<Int> }

// A subset only keeps the keys that count as included in it.
data Model {
  keys: List<Int> = [],
  blocks: List<Block> = [],
  subsets: List<List<Int>> = [],
  id_count: Int = 0,
}

fn Model.new(keys: [Int]) -> Model {
  var model = Model {}
  _ = model.add(keys)
  model
}

fn Model.next_id(edit self) -> Int {
  @id_count += 1
  @id_count - 1
}

fn Model.add(edit self, keys: [Int]) -> Addition {
  var new_keys = keys.filter(key => not @keys.has(key)).sorted()
  new_keys.dedup()
  if new_keys.is_empty() {
    return Addition { new_keys: 0, block: none, is_new_block: false }
  }

  found = @blocks.find_where(block => {
    block.keys.all(key => not @subsets.any(subset => subset.has(key)))
  })

  if found is none {
    id = @next_id()
    @blocks.push(Block { id, keys: [] })
  }

  at = found else (@blocks.size - 1)
  @blocks[at].keys = (@blocks[at].keys + new_keys).sorted()
  @keys.extend(new_keys)
  Addition { new_keys: new_keys.size, block: BlockId(@blocks[at].id), is_new_block: found is none }
}

fn Model.remove(edit self, keys: [Int]) -> List<BlockId> {
  var ended = List<BlockId>()
  for key in keys {
    block = @blocks.first_where(block => block.keys.has(key)) else panic("the key is known")
    if block.keys.all(other => keys.has(other)) { ended.push_unique(BlockId(block.id)) }
  }

  @keys.retain(key => not keys.has(key))
  for edit subset in @subsets { subset.retain(key => not keys.has(key)) }
  for edit block in @blocks { block.keys.retain(key => not keys.has(key)) }
  @blocks.retain(block => not block.keys.is_empty())
  ended
}

// Each subset that included the key under its old name counts as having included it.
fn Model.rename(edit self, key: Int, new_name: Int) {
  @keys = renamed(@keys, key, new_name)
  for edit subset in @subsets { subset = renamed(subset, key, new_name) }
  for edit block in @blocks { block.keys = renamed(block.keys, key, new_name).sorted() }
}

fn renamed(keys: [Int], key: Int, new_name: Int) -> List<Int> {
  keys.map(other => if other == key { new_name } else { other })
}

fn Model.refine(edit self, subset: [Int]) -> List<Split> {
  @subsets.push(copy subset)
  var splits = List<Split>()
  for key in subset {
    at = @blocks.find_where(block => block.keys.has(key)) else panic("the key is known")
    inside = @blocks[at].keys.filter(other => subset.has(other))
    outside = @blocks[at].keys.filter(other => not subset.has(other))
    if outside.is_empty() { continue }

    larger = @blocks[at].id
    smaller = @next_id()
    is_inside_larger = inside.size > outside.size
    @blocks[at] = Block { id: if is_inside_larger { smaller } else { larger }, keys: outside }
    @blocks.insert(at, Block { id: if is_inside_larger { larger } else { smaller }, keys: inside })
    splits.push(Split {
      larger: BlockId(larger),
      smaller: BlockId(smaller),
      smaller_side: if is_inside_larger { :outside } else { :inside },
    })
  }

  splits
}

// The position of the first subset that had one of the keys and not the other.
fn Model.first_to_separate(self, a: Int, b: Int) -> Int? {
  @subsets.find_where(subset => subset.has(a) != subset.has(b))
}

// Each of these makes one call on both the partition and the model, and compares their answers.

fn refine_both(edit partition: Partition<Int, Int>, edit model: Model, subset: [Int]) {
  label = model.subsets.size
  if subset.find_where(key => not model.keys.has(key)) is some(unknown) {
    expect partition.refine(label, subset) fails UnknownKey { index } and index == unknown
  } else {
    expect partition.refine(label, subset) == model.refine(subset)
  }
}

fn add_both(edit partition: Partition<Int, Int>, edit model: Model, keys: [Int]) {
  expect partition.add(keys) == model.add(keys)
}

fn remove_both(edit partition: Partition<Int, Int>, edit model: Model, keys: [Int]) {
  if keys.find_where(key => not model.keys.has(key)) is some(unknown) {
    expect partition.remove(keys) fails UnknownKey { index } and index == unknown
  } else {
    expect partition.remove(keys) == model.remove(keys)
    expect keys.all(key => partition.block_of(key) is none)
  }
}

fn rename_both(edit partition: Partition<Int, Int>, edit model: Model, key: Int, new_name: Int) {
  if not model.keys.has(key) {
    expect partition.rename(key, new_name) fails UnknownKey { index: 0 }
  } else if new_name != key and model.keys.has(new_name) {
    expect partition.rename(key, new_name) fails NameTaken {}
  } else {
    partition.rename(key, new_name)
    model.rename(key, new_name)
  }

  expect [key, new_name].all(name => (partition.block_of(name) is not none) == model.keys.has(name))
}

fn expect_agreement(partition: Partition<Int, Int>, model: Model) {
  expect partition.key_count() == model.keys.size
  expect partition.block_count() == model.blocks.size
  expect partition.blocks() == model.blocks.map(block => BlockId(block.id))
  for block in model.blocks {
    id = BlockId(block.id)
    expect partition.size_of(id) == block.keys.size > 0
    expect partition.keys_in(id).sorted() == block.keys
    expect block.keys.all(key => partition.block_of(key) == id)
  }

  expect partition.id_count() == model.id_count
  for id in 0..model.id_count {
    if model.blocks.any(block => block.id == id) { continue }
    expect partition.size_of(BlockId(id)) == 0 and partition.keys_in(BlockId(id)).is_empty()
  }

  for a in model.keys {
    for b in model.keys {
      separator = model.first_to_separate(a, b)
      expect (partition.block_of(a) == partition.block_of(b)) == (separator is none)
      expect partition.separator(a, b) == separator
    }
  }
}

// With so few keys, a subset often repeats one, or names one that wasn't supplied.
type FewKeys = Int where 0 <= it < 8

fn ints(keys: [FewKeys]) -> List<Int> { keys.map(key => Int(key)) }

type Step =
  | add(List<FewKeys>)
  | remove(List<FewKeys>)
  | refine(List<FewKeys>)
  | rename(FewKeys, FewKeys)

test "it agrees with the model" (keys: List<FewKeys>, subsets: List<List<FewKeys>>) {
  var partition = Partition<Int, Int>.new(ints(keys)), model = Model(ints(keys))
  expect_agreement(partition, model)
  for subset in subsets {
    refine_both(edit partition, edit model, ints(subset))
    expect_agreement(partition, model)
  }
}

test "it agrees with the model on every three subsets of four keys" {
  keys: List<Int> = [0, 1, 2, 3]
  for choice in 0..1 << 12 {
    var partition = Partition<Int, Int>.new(keys), model = Model(keys)
    for turn in 0..3 {
      refine_both(
        edit partition,
        edit model,
        keys.filter(key => (choice >> (4 * turn + key)) & 1 == 1),
      )
    }

    expect_agreement(partition, model)
  }
}

test "it agrees with the model on more keys, with sparse, even and dense subsets" {
  percent = each(5, 50, 95)
  var rng = random.new(each(1, 2, 3))
  keys = List.filled_by(50, key => 7 * key - 100)
  var partition = Partition<Int, Int>.new(keys), model = Model(keys)
  for _ in 0..25 {
    var subset = keys.filter(_ => rng.below(100) < percent)
    rng.shuffle(edit subset)
    refine_both(edit partition, edit model, subset)
    expect_agreement(partition, model)
  }
}

test "it agrees with the model as the keys change" (keys: List<FewKeys>, steps: List<Step>) {
  var partition = Partition<Int, Int>.new(ints(keys)), model = Model(ints(keys))
  for step in steps {
    match step {
      :add(listed) => add_both(edit partition, edit model, ints(listed))
      :remove(listed) => remove_both(edit partition, edit model, ints(listed))
      :refine(listed) => refine_both(edit partition, edit model, ints(listed))
      :rename(key, new_name) => rename_both(edit partition, edit model, key, new_name)
    }

    expect_agreement(partition, model)
  }
}

test "it agrees with the model on every four steps with three keys" {
  keys: List<Int> = [0, 1, 2]
  first = each(0..8)
  for choice in 0..1 << 9 {
    var partition = Partition<Int, Int>.new(keys), model = Model(keys)
    for step in [first, choice & 7, (choice >> 3) & 7, choice >> 6] {
      // The first three steps add or remove one key, and the others present a subset.
      if step >= keys.size {
        subset = [keys[..1], keys[1..], keys[..2], keys[2..], keys[..]][step - keys.size]
        refine_both(edit partition, edit model, subset.filter(key => model.keys.has(key)))
      } else if model.keys.has(step) {
        remove_both(edit partition, edit model, [step])
      } else {
        add_both(edit partition, edit model, [step])
      }
    }

    add_both(edit partition, edit model, keys)
    expect_agreement(partition, model)
  }
}

// These outlast the separator's shortcut. With `departed` positions left vacant first, `blocks` has
// to jump, and otherwise it scans.
test "it agrees with the model on long histories of keys that come, go and are renamed" {
  var rng = random.new(each(1, 2, 3))
  departed = List.filled_by(each(0, 3000), key => 100 + key)
  percent = each(8, 40, 90)
  renames_per_turn = each(0, 3)
  keys = List.filled_by(24, key => key)
  var partition = Partition<Int, Int>.new(departed), model = Model(departed.first_items(1))
  expect partition.remove(departed) == model.remove(departed.first_items(1))
  for turn in 0..300 {
    var listed = keys.filter(_ => rng.below(100) < percent)
    rng.shuffle(edit listed)
    present = listed.filter(key => model.keys.has(key))
    match rng.below(4) {
      0 => add_both(edit partition, edit model, listed)
      1 => remove_both(edit partition, edit model, present.first_items(rng.below(6)))
      else => refine_both(edit partition, edit model, present)
    }

    for _ in 0..renames_per_turn {
      rename_both(edit partition, edit model, rng.below(keys.size), rng.below(keys.size))
    }

    if turn % 5 == 0 { expect_agreement(partition, model) }
  }
}
