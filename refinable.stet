// Keeps keys in ordered blocks, which split whenever a subset tells their keys apart, and
// remembers which subset first separated any two keys.
//
// This file has the public types and calls. The rest of the module is in parts/:
// - helpers.stet has the private code that the calls run.
// - rules.stet defines the terms that their claims use.
// - lemmas.stet has their proofs, apart from those in internal/numbered.stet.
// - workarounds.stet has what's only there for the prover's sake.
//
// Each call says `claim never panics`. With `must not panic` here, an importer's release is
// refused, as it can't prove the indexes in this generic code.

pub module

import ./internal/early_subsets { EarlySubsets }
import ./internal/layout { Layout, Refinement }
import ./internal/lineage { Lineage }
import ./internal/numbered { Numbered, number_is_removed, numbers_are_added, slot_is_recorded }

part parts/helpers, parts/rules, parts/lemmas, parts/workarounds

pub type BlockId = layout.BlockId
pub type Side = layout.Side
pub type Split = layout.Split

// A call named a key that isn't in the partition. `index` says where the first such key is in the
// list, or among the arguments of `separator` or `rename`. It doesn't hold the key, since a generic
// failure can't be logged, and one function couldn't pass on those of two types of partition.
pub data UnknownKey { index: Size }

UnknownKey is Shown {
  fn text(self) -> LogLine { "the key at index {@index} isn't in the partition" }
}

// The most keys that a partition can ever be given. The first ones count, and so does each return
// of one that was removed.
pub const max_keys_ever = 4_294_967_295

// An addition would have passed `max_keys_ever`.
pub data TooManyKeys {}

TooManyKeys is Shown {
  fn text(self) -> LogLine {
    "a partition can't be given more than {max_keys_ever} keys in all"
  }
}

// A rename's new name already belongs to another key.
pub data NameTaken {}

NameTaken is Shown {
  fn text(self) -> LogLine { "another key in the partition already has the new name" }
}

// What a call of `add` did.
pub data Addition {
  new_keys: Size,
  block: BlockId?,  // Where the new keys are, if there were any.
  is_new_block: Bool,
}

// The keys are in a Map, and not a Set, only so that an entry can be prefetched. That takes an
// array, and this one takes no room.
type PrefetchTarget = [u8; 0]

// If this were a constant, `rename` would no longer be inlined into its callers' loops.
inline fn prefetch_target() -> PrefetchTarget { [0; 0] }

// A partition of keys of type K, whose subsets have labels of type Label.
//
// Inside it, three words say where something is:
// - A key's number is its place in `keys`. It's what `Map.position` returns.
// - A subset's slot is its place in `labels`.
// - A number's position is its place in the layout's `order`.
pub type Partition<K: Key + Copy + Owned, Label: Owned = Text> {
  keys: Map<K, PrefetchTarget>,
  labels: List<Label> = [],  // Only of subsets that split something, or first included a key.
  layout: Layout,            // It knows a key by its number.
  lineage: Lineage,          // It knows a subset by its slot.
  early: EarlySubsets,       // A shortcut to most of the lineage's answers.
  removals: RemovalFlag = removals_ruled_out,
}
  claim is_numbering(@keys)
  // No block ends until a key is removed.
  claim @removals() is :possible or @layout.block_count() == @layout.id_count()
  claim @layout.size() == @keys.size, @layout.is_unmarked()
  claim @lineage.id_count() == @layout.id_count(), @lineage.has_subsets_below(@labels.size)
  claim @labels.size + Int(@lineage.untouched is not none) <= @lineage.id_count()
  claim @early.size() == @keys.size, @early.has_subsets_below(@labels.size)
  claim @numbered().untouched_is_last(), @numbered().shortcut_agrees()

// Starts with all of the keys in block 0, or with no blocks if there are no keys. A key that's
// listed twice counts once.
pub fn Partition.new(keys: [K]) -> Partition<K, Label> {
  claim never panics
  claim result.block_count() == result.id_count() == Int(not keys.is_empty())
  claim every key: K {
    result.block_of(key) == if keys.has(key) { some(BlockId(0)) } else { none }
  }

  claim every key: K { result.first_subset(key) is none }
  claim result.keys_ever() == result.key_count()

  distinct_keys = Map.of(keys, key => (copy key, prefetch_target()))

  // This drops the conversion's guard, which an importer's `must not panic` would refuse.
  prove distinct_keys.size <= u32.max_value()
  var ancestry = Lineage()
  if not keys.is_empty() { ancestry.start_untouched() }
  Partition {
    layout: Layout(u32(distinct_keys.size)),
    lineage: ancestry,
    early: EarlySubsets(distinct_keys.size),
    keys: distinct_keys,
  }
}

// Splits each block that has keys both inside and outside the subset, in time proportional to the
// subset. The two parts take the block's place, with the inside part first. The splits are returned
// in the order that the subset first names their blocks.
//
// A key that's listed twice counts once. If any key is unknown, this fails and changes nothing.
pub fn Partition.refine(edit self, take label: Label, subset: [K]) -> List<Split> fails UnknownKey {
  spec before = old self

  claim never panics
  claim terminates
  claim fails == subset.any(key => before.block_of(key) is none)
  claim if fails UnknownKey { index } {
    subset.find_where(key => before.block_of(key) is none) == index
  }

  claim if fails { identical(self, before) }
  claim identical(@keys, before.keys), @keys_ever() == before.keys_ever(), @never_reuses_ids(before)
  claim if succeeds { @is_refinement(before, subset) }
  claim if succeeds { @is_reported_by(result, before, subset) }
  claim if succeeds { @records_subset(before, subset, old label) }

  if subset.is_empty() { return [] }

  // The first half of the scratch space is for the keys' numbers, and the second is the layout's.
  // Most subsets are small, and those aren't worth an allocation.
  size = subset.size
  var on_stack = [u32(0); 32], on_heap = List<u32>()
  if 2 * size > on_stack.size { on_heap.grow_to(2 * size, 0) }
  edit scratch = if on_heap.is_empty() { on_stack[..2 * size] } else { on_heap[..] }

  @find_numbers(subset, edit scratch[..size])
  spec numbers = scratch[..size]
  Refinement { splits, covers_last } = @layout.refine(scratch[..size], edit scratch[size..])
  prove identical(scratch[..size], numbers), @are_numbers_of(numbers, subset)

  // The untouched block, whose keys have been in no subset, is always last. A subset that has all
  // of it splits nothing there, but is what separates those keys from any that arrive later.
  covers_untouched = covers_last and @lineage.untouched is not none
  if covers_untouched or not splits.is_empty() {
    @lineage.record(splits, covers_untouched, u32(@labels.size))
    @early.record(scratch[..size], u32(@labels.size))
    @labels.push(label)
  }

  proof slot_is_recorded(@numbered(), before.numbered(), numbers, splits, covers_last)
  proof keys_are_refined(self, before, subset, numbers, splits)
  proof subset_is_recorded(self, before, subset, numbers, old label)
  splits
}

// Returns the label of the first subset that had one of two keys and not the other, or none if they
// still share a block. It takes time logarithmic in the number of keys ever added.
pub fn Partition.separator(self, a: read K, b: read K) -> read Label? fails UnknownKey {
  from self
  claim never panics
  claim terminates
  claim fails == (@block_of(a) is none or @block_of(b) is none)
  claim if fails UnknownKey { index } {
    index == if @block_of(a) is none { 0 } else { 1 }
  }

  claim if succeeds { (result is none) == (@block_of(a) == @block_of(b)) }
  claim if succeeds { identical(result, @parting_label(a, b)) }

  first = @number_of(a, 0)
  second = @number_of(b, 1)
  if @early.separator(first, second) is some(slot) { return @labels[slot] }
  @labels[try @lineage.separator(@layout.block_of(first), @layout.block_of(second))]
}

// Returns the block that holds a key, or none if the key isn't present.
pub fn Partition.block_of(self, key: read K) -> BlockId? {
  claim never panics

  @layout.block_of(try @keys.position(key))
}

// Lists the blocks in order, in time proportional to their number.
pub fn Partition.blocks(self) -> List<BlockId> {
  claim never panics
  claim terminates
  claim every block: BlockId { result.has(block) == @has_block(block) }
  claim result.size == @block_count()
  claim every j in 0..result.size {
    every i in 0..j { @comes_before(result[i], result[j]) }
  }

  @layout.blocks()
}

// Returns copies of a block's keys, in no particular order.
pub fn Partition.keys_in(self, block: BlockId) -> List<K> {
  require Int(block) < @id_count()
  claim never panics
  claim every key: K { result.has(key) == (@block_of(key) == block) }
  claim has_no_repeats(result), result.size == @size_of(block)
  claim (result.size > 0) == @has_block(block)

  if @layout.prefetch_after(block) is some(number) { @keys.value_at(number).prefetch(0) }
  @layout.members(block).map(number => @keys.key_at(number))
}

// Returns how many keys a block has, in constant time. One that has ended has 0.
pub fn Partition.size_of(self, block: BlockId) -> Size {
  require Int(block) < @id_count()
  claim never panics

  @layout.members(block).size
}

pub fn Partition.key_count(self) -> Size {
  claim never panics

  // It's the size of any list that has each of the partition's keys once, and no others.
  claim every listed: List<K> {
    if has_no_repeats(listed) and every key: K { listed.has(key) == (@block_of(key) is not none) } {
      result == listed.size
    }
  } by {
    same_keys_are_as_many(listed, @keys.keys())
  }

  @keys.size
}

// Returns how many blocks there are now, without those that have ended.
pub fn Partition.block_count(self) -> Size {
  claim never panics

  @layout.block_count()
}

// Returns how many identifiers have been given out. Every `Int(block)` is less than this.
pub fn Partition.id_count(self) -> Size {
  claim never panics

  @layout.id_count()
}

// Adds the keys that aren't present yet, in amortized time proportional to the list. They've been
// in no subset, so they join the block whose keys have been in none, or else make one. Either way
// it's last in the order.
//
// A key that's listed twice counts once. If the new keys would pass `max_keys_ever`, this fails and
// changes nothing.
pub fn Partition.add(edit self, keys: [K]) -> Addition fails TooManyKeys {
  spec before = old self

  claim never panics
  claim terminates
  claim fails == (before.keys_ever() + before.absent_count(keys) > max_keys_ever)
  claim if fails { identical(self, before) }
  claim @keeps_others(before), @never_reuses_ids(before)
  claim if succeeds { @is_addition(result, before, keys) }
  claim if succeeds { result.new_keys == before.absent_count(keys) }
  claim if succeeds and result.block is some(block) { @has_block(block) }

  @add_within(keys, max_keys_ever)
}

// Removes keys, in amortized time proportional to the list. Returns the blocks that lost their last
// key, in the order that the list first names them. Their identifiers are never given out again.
//
// A key that's listed twice counts once. If any key is unknown, this fails and changes nothing.
pub fn Partition.remove(edit self, keys: [K]) -> List<BlockId> fails UnknownKey {
  spec before = old self

  claim never panics
  claim terminates
  claim fails == keys.any(key => before.block_of(key) is none)
  claim if fails UnknownKey { index } {
    keys.find_where(key => before.block_of(key) is none) == index
  }

  claim if fails { identical(self, before) }
  claim @keeps_others(before), @never_reuses_ids(before)
  claim if succeeds { @is_removal(before, keys) }
  claim if succeeds {
    result.all_distinct(block => block) and every block: BlockId {
      result.has(block) == (before.has_block(block) and not @has_block(block))
    }
  }

  // Every key is looked up first, so that a refusal changes nothing.
  var named = List<BlockId>()
  for index, key in keys {
    invariant named.size == index, every at, block in named { @block_of(keys[at]) == block }

    named.push(@layout.block_of(@number_of(key, index)))
  }

  for at, key in keys {
    invariant @is_removal(before, keys[..at]), @keeps_others(before), @never_reuses_ids(before)
    invariant every block: BlockId {
      if before.has_block(block) and not @has_block(block) { named.has(block) }
    }

    spec midway = self
    @remove_one(key)
    prove midway.block_of(key) is none or midway.block_of(key) == named[at]
  }

  // A Set keeps the order in which the blocks were first named.
  var ended = Set<BlockId>()
  for at, block in named {
    invariant every other: BlockId {
      ended.has(other) == (named[..at].has(other) and not @has_block(other))
    }

    if @size_of(block) == 0 { ended.add(block) }
  }

  ended.into_list()
}

// Gives a key a new name, in amortized constant time. It keeps its block and its past, and the old
// name becomes unknown. Renaming a key to the name it has changes nothing.
//
// If the key is unknown, or else if another key has the new name, this fails and changes nothing.
pub fn Partition.rename(edit self, key: read K, take new_name: K) fails UnknownKey | NameTaken {
  spec before = old self

  claim never panics
  claim terminates
  claim if before.block_of(key) is none {
    fails UnknownKey { index } and index == 0
  } else if key != old new_name and before.block_of(old new_name) is not none {
    fails NameTaken
  } else {
    succeeds
  }

  claim if fails or key == old new_name { identical(self, before) }
  claim if succeeds { @is_renaming(before, key, old new_name) }

  // No block changes, no identifier is given out, and nothing is stored but the name.
  claim identical(@layout, before.layout), identical(@lineage, before.lineage)
  claim identical(@early, before.early), identical(@labels, before.labels)
  claim @key_count() == before.key_count(), @keys_ever() == before.keys_ever()

  if not @keys.has(key) { fail UnknownKey { index: 0 } }
  if key == new_name {
    proof names_are_exchanged(self, before, key, new_name)
    return
  }

  if @keys.has(new_name) { fail NameTaken {} }

  // The key keeps its number, which is all that the other fields know of it.
  rename_entry(edit @keys, key, new_name, max_keys_ever)
  proof maps_are_numberings(@keys)
  proof names_are_exchanged(self, before, key, old new_name)
}
