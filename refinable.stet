// Keeps keys in ordered blocks, which split whenever a subset tells their keys apart, and
// remembers which subset first separated any two keys.
//
// Each call says `claim never panics`. With `must not panic` here, an importer's release is
// refused, as it can't prove the indexes in this generic code.

pub module

import ./internal/early_subsets { EarlySubsets }
import ./internal/layout { Layout, Refinement }
import ./internal/lineage { Lineage }

pub type BlockId = layout.BlockId
pub type Side = layout.Side
pub type Split = layout.Split

// A call named a key that isn't in the partition. `index` is the first such key's position in the
// list, or among the arguments of `separator` or `rename`. It doesn't hold the key, since a generic
// failure can't be logged, and one function couldn't pass on those of two types of partition.
pub data UnknownKey { index: Size }

UnknownKey is Shown {
  fn text(self) -> LogLine { "the key at index {@index} isn't in the partition" }
}

// The most keys that a partition can ever be given. The first ones count, and so does each return
// of one that was removed.
pub const max_keys_ever = 4_294_967_295

// An addition would have passed `max_keys_ever`.
pub data TooManyKeys {}

TooManyKeys is Shown {
  fn text(self) -> LogLine {
    "a partition can't be given more than {max_keys_ever} keys in all"
  }
}

// A rename's new name already belongs to another key.
pub data NameTaken {}

NameTaken is Shown {
  fn text(self) -> LogLine { "another key in the partition already has the new name" }
}

// What a call of `add` did.
pub data Addition {
  new_keys: Size,
  block: BlockId?,  // Where the new keys are, if there were any.
  is_new_block: Bool,
}

// The keys are in a Map, and not a Set, only so that an entry can be prefetched. That takes an
// array, and this one takes no room.
type PrefetchTarget = [u8; 0]

// Whether a partition may have had keys removed.
//
// Until one has, `block_count` equals `id_count`, and a strict program that never removes may rely
// on that. So a partition stores one of these functions, and not a Bool. A proof only has to allow
// for the functions that its program stores, and nothing but `remove` stores the second.
type Removals = ruled_out | possible

fn removals_ruled_out() -> Removals { :ruled_out }

fn removals_possible() -> Removals { :possible }

// If `remove_one` named the function itself, `stet prove` would lose its way in the programs here
// that never call it.
fn allow_removals() -> fn() -> Removals {
  claim result() is :possible

  removals_possible
}

// A partition of keys of type K, whose subsets have labels of type Label.
pub type Partition<K: Key + Copy + Owned, Label: Owned = Text> {
  keys: Map<K, PrefetchTarget>,
  labels: List<Label> = [],  // Only of subsets that split something, or first included a key.
  layout: Layout,            // It knows a key by its position in `keys`.
  lineage: Lineage,          // It knows a subset by its position in `labels`.
  early: EarlySubsets,       // A shortcut to most of the lineage's answers.
  removals: fn() -> Removals = removals_ruled_out,
}
  claim is_numbering(@keys)
  claim @removals() is :possible or @layout.block_count() == @layout.id_count()
  claim @layout.size() == @keys.size, @layout.is_unmarked()
  claim @lineage.id_count() == @layout.id_count(), @lineage.has_subsets_below(@labels.size)
  claim @labels.size + Int(@lineage.untouched is not none) <= @lineage.id_count()
  // Only one block has keys that have been in no subset, and it's last.
  claim every number in 0..@keys.size { @lineage.may_have_keys(Int(@layout.block_of(number))) }
  claim @lineage.untouched is none or @lineage.untouched == @layout.last_block()
  claim @early.size() == @keys.size, @early.has_subsets_below(@labels.size)
  // The shortcut gives the lineage's answer whenever that's an early subset, and otherwise none.
  claim every number in 0..@keys.size {
    first = @lineage.first_subset(Int(@layout.block_of(number)))
    @early.first_subset(number)
      == if first < early_subsets.capacity { some(Size(first)) } else { none }
  }
  claim every a in 0..@keys.size {
    every b in 0..@keys.size {
      parting = @lineage.parting(Int(@layout.block_of(a)), Int(@layout.block_of(b)))
      @early.separator(a, b)
        == if parting is some(subset) and subset < early_subsets.capacity { parting } else { none }
    }
  }

// Starts with all of the keys in block 0, or with no blocks if there are no keys. A key that's
// listed twice counts once.
pub fn Partition.new(keys: [K]) -> Partition<K, Label> {
  claim never panics
  claim result.block_count() == result.id_count() == Int(not keys.is_empty())
  claim every key: K {
    result.block_of(key) == if keys.has(key) { some(BlockId(0)) } else { none }
  }

  claim every key: K { result.first_subset(key) is none }
  claim result.keys_ever() == result.key_count()

  distinct_keys = Map.of(keys, key => (copy key, [u8(0); 0]))

  // This drops the conversion's guard, which an importer's `must not panic` would refuse.
  prove distinct_keys.size <= u32.max_value()
  var ancestry = Lineage()
  if not keys.is_empty() { ancestry.start_untouched() }
  Partition {
    layout: Layout(u32(distinct_keys.size)),
    lineage: ancestry,
    early: EarlySubsets(distinct_keys.size),
    keys: distinct_keys,
  }
}

// Adds the keys that aren't present yet, in amortized time proportional to the list. They've been
// in no subset, so they join the block whose keys have been in none, or else make one. Either way
// it's last in the order.
//
// A key that's listed twice counts once. If the new keys would pass `max_keys_ever`, this fails and
// changes nothing.
pub fn Partition.add(edit self, keys: [K]) -> Addition fails TooManyKeys {
  spec before = old self

  claim never panics
  claim terminates
  claim fails == (before.keys_ever() + before.absent_count(keys) > max_keys_ever)
  claim if fails { identical(self, before) }
  claim @keeps_others(before), @never_reuses_ids(before)
  claim if succeeds { @is_addition(result, before, keys) }
  claim if succeeds { result.new_keys == before.absent_count(keys) }
  claim if succeeds and result.block is some(block) { @has_block(block) }

  @add_within(keys, max_keys_ever)
}

// The limit is a parameter so that a test can reach it.
inline fn Partition.add_within(edit self, keys: [K], limit: u32) -> Addition fails TooManyKeys {
  arrivals = @absent(keys)
  if arrivals.is_empty() {
    return Addition { new_keys: 0, block: none, is_new_block: false }
  }

  if arrivals.size > limit - @layout.position_count() { fail TooManyKeys {} }
  @admit(arrivals)
}

// Returns the listed keys that aren't present, once each.
fn Partition.absent(self, keys: [K]) -> List<K> {
  claim has_no_repeats(result)
  claim every key: K { result.has(key) == (keys.has(key) and not @keys.has(key)) }
  claim result.size == @absent_count(keys) by {
    spec counted = SpecSet.of(keys.filter(key => @block_of(key) is none)).keys()
    prove every key in counted { keys.has(key) and not @keys.has(key) }
    prove every key in keys { result.has(key) == not @keys.has(key) }
    prove has_no_repeats(counted)
    prove every key in counted { result.has(key) }
    same_keys_are_as_many(result, counted)
  }

  var found = Set<K>()
  for at, key in keys {
    invariant every other: K {
      found.has(other) == (keys[..at].has(other) and not @keys.has(other))
    }

    if not @keys.has(key) { found.add(key) }
  }

  prove has_no_repeats(found.keys())
  found.into_list()
}

// Puts some new keys in the untouched block, and makes that block if there's none.
fn Partition.admit(edit self, take arrivals: List<K>) -> Addition {
  proved require 0 < arrivals.size <= max_keys_ever - @keys_ever()
  proved require has_no_repeats(arrivals), every key in arrivals { not @keys.has(key) }

  spec before = old self
  spec arrived = old arrivals

  claim @keeps_others(before), @never_reuses_ids(before)
  claim @is_addition(result, before, arrived), result.new_keys == arrived.size
  claim result.block is some(block) and @has_block(block)

  new_keys = arrivals.size
  for at, key in take arrivals {
    invariant @keys.size == before.keys.size + at
    invariant every other: K {
      @keys.position(other)
        == if arrived[..at].find(other) is some(index) {
          some(before.keys.size + index)
        } else {
          before.keys.position(other)
        }
    }

    @keys.put(key, [u8(0); 0])
  }

  proof maps_are_numberings(@keys)
  @early.grow(new_keys)
  block = @layout.grow(new_keys, @lineage.untouched)
  is_new_block = @lineage.untouched is none
  if is_new_block { @lineage.start_untouched() }

  proof lineage.untouched_parts(@lineage)
  prove every a in before.keys.size..@keys.size {
    @layout.block_of(a) == block and @early.first_subset(a) is none
  }

  prove every a in 0..before.keys.size {
    every b in 0..before.keys.size {
      @early.separator(a, b) == before.early.separator(a, b)
        and @lineage.parting(Int(@layout.block_of(a)), Int(@layout.block_of(b)))
          == before.lineage.parting(Int(before.layout.block_of(a)), Int(before.layout.block_of(b)))
    }
  }

  prove every a in before.keys.size..@keys.size {
    every b in 0..@keys.size {
      @early.separator(a, b) == @early.first_subset(b)
        and @early.separator(b, a) == @early.first_subset(b)
    }
  }

  prove every b in 0..@keys.size {
    first = @lineage.first_subset(Int(@layout.block_of(b)))
    parting = @lineage.parting(Int(block), Int(@layout.block_of(b)))
    parting == @lineage.parting(Int(@layout.block_of(b)), Int(block))
      and parting == if first == lineage.not_yet { none } else { some(Size(first)) }
  }

  // So the shortcut agrees with the lineage on two older keys, and on any pair with a new one.
  prove every a in 0..before.keys.size {
    every b in 0..before.keys.size {
      parting = @lineage.parting(Int(@layout.block_of(a)), Int(@layout.block_of(b)))
      @early.separator(a, b)
        == if parting is some(subset) and subset < early_subsets.capacity { parting } else { none }
    }
  }

  prove every b in 0..@keys.size {
    parting = @lineage.parting(Int(block), Int(@layout.block_of(b)))
    @early.first_subset(b)
      == if parting is some(subset) and subset < early_subsets.capacity { parting } else { none }
  }

  prove every key, _ in @keys {
    if not before.keys.has(key) { @keys.position(key) is some(a) and a >= before.keys.size }
  }

  proof others_are_kept(self, before)
  proof untouched_keys(before)
  proof untouched_keys(self)
  Addition { new_keys, block, is_new_block }
}

// Removes keys, in amortized time proportional to the list. Returns the blocks that lost their last
// key, in the order that the list first names them. Their identifiers are never given out again.
//
// A key that's listed twice counts once. If any key is unknown, this fails and changes nothing.
pub fn Partition.remove(edit self, keys: [K]) -> List<BlockId> fails UnknownKey {
  spec before = old self

  claim never panics
  claim terminates
  claim fails == keys.any(key => before.block_of(key) is none)
  claim if fails UnknownKey { index } {
    keys.find_where(key => before.block_of(key) is none) == index
  }

  claim if fails { identical(self, before) }
  claim @keeps_others(before), @never_reuses_ids(before)
  claim if succeeds { @is_removal(before, keys) }
  claim if succeeds {
    result.all_distinct(block => block) and every block: BlockId {
      result.has(block) == (before.has_block(block) and not @has_block(block))
    }
  }

  var named = List<BlockId>()
  for index, key in keys {
    invariant named.size == index, every at, block in named { @block_of(keys[at]) == block }

    named.push(@layout.block_of(@number_of(key, index)))
  }

  for at, key in keys {
    invariant @is_removal(before, keys[..at]), @keeps_others(before), @never_reuses_ids(before)
    invariant every block: BlockId {
      if before.has_block(block) and not @has_block(block) { named.has(block) }
    }

    spec midway = self
    @remove_one(key)
    prove midway.block_of(key) is none or midway.block_of(key) == named[at]
  }

  var ended = Set<BlockId>()
  for at, block in named {
    invariant every other: BlockId {
      ended.has(other) == (named[..at].has(other) and not @has_block(other))
    }

    if @size_of(block) == 0 { ended.add(block) }
  }

  ended.into_list()
}

// Removes a key, unless it has gone already. The last key in the Map takes its number.
fn Partition.remove_one(edit self, key: read K) {
  spec before = old self

  claim @is_removal(before, [key]), @keeps_others(before), @never_reuses_ids(before)
  claim every block: BlockId {
    if before.has_block(block) and not @has_block(block) { before.block_of(key) == block }
  }

  number = @keys.position(key) else return
  block = @layout.block_of(number)
  @removals = allow_removals()
  @keys.swap_remove(key)
  proof maps_are_numberings(@keys)
  @layout.swap_remove(number)
  @early.swap_remove(number)
  if @layout.members(block).is_empty() { @lineage.end(block) }

  prove every other in 0..@keys.size {
    was = if other == number { @keys.size } else { other }
    @early.first_subset(other) == before.early.first_subset(was)
      and @lineage.first_subset(Int(@layout.block_of(other)))
        == before.lineage.first_subset(Int(before.layout.block_of(was)))
  }

  prove every other, _ in @keys {
    @keys.position(other) is some(now)
      and before.keys.position(other) == if now == number { @keys.size } else { now }
  }

  prove every other, _ in @keys {
    @keys.position(other) is some(now)
      and before.keys.position(other) is some(was)
      and @layout.block_of(now) == before.layout.block_of(was)
  }

  proof others_are_kept(self, before)
}

// Gives a key a new name, in amortized constant time. It keeps its block and its past, and the old
// name becomes unknown. Renaming a key to the name it has changes nothing.
//
// If the key is unknown, or else if another key has the new name, this fails and changes nothing.
pub fn Partition.rename(edit self, key: read K, take new_name: K) fails UnknownKey | NameTaken {
  spec before = old self

  claim never panics
  claim terminates
  claim if before.block_of(key) is none {
    fails UnknownKey { index } and index == 0
  } else if key != old new_name and before.block_of(old new_name) is not none {
    fails NameTaken
  } else {
    succeeds
  }

  claim if fails or key == old new_name { identical(self, before) }
  claim if succeeds { @is_renaming(before, key, old new_name) }

  // No block changes, no identifier is given out, and nothing is stored but the name.
  claim identical(@layout, before.layout), identical(@lineage, before.lineage)
  claim identical(@early, before.early), identical(@labels, before.labels)
  claim @key_count() == before.key_count(), @keys_ever() == before.keys_ever()

  if not @keys.has(key) { fail UnknownKey { index: 0 } }
  if key == new_name {
    proof names_are_exchanged(self, before, key, new_name)
    return
  }

  if @keys.has(new_name) { fail NameTaken {} }

  // The key keeps its number, which is all that the other fields know of it.
  rename_entry(edit @keys, key, new_name, max_keys_ever)
  proof maps_are_numberings(@keys)
  proof names_are_exchanged(self, before, key, old new_name)
}

// Gives an entry an unused name, and leaves every entry in its position. The Map never holds more
// than `limit` of them, which is a parameter so that a test can reach it.
fn rename_entry<K: Key + Copy + Owned>(
  edit keys: Map<K, PrefetchTarget>,
  key: read K,
  take new_name: K,
  limit: u32,
) {
  proved require keys.has(key)

  // If this condition were a `require`, no call could meet it for a type that has only one key.
  claim if not (old keys).has(old new_name) {
    keys.size == old keys.size and every other: K {
      was = exchanged(other, key, old new_name)[0]
      keys.position(other) == (old keys).position(was)
    }
  }

  proof maps_are_numberings(keys)
  if keys.size < limit {
    // The new entry goes last, and the removal moves it into the old one's position.
    keys.put(new_name, [u8(0); 0])
    keys.swap_remove(key)
    return
  }

  // A full Map has no room for both names, so its last entry steps out meanwhile.
  last = copy keys.key_at(keys.size - 1)
  keys.swap_remove(last)
  keys.put(new_name, [u8(0); 0])
  if last != key {
    keys.swap_remove(key)
    keys.put(last, [u8(0); 0])
  }
}

// Splits each block that has keys both inside and outside the subset, in time proportional to the
// subset. The two parts take the block's place, with the inside part first. The splits are returned
// in the order that the subset first names their blocks.
//
// A key that's listed twice counts once. If any key is unknown, this fails and changes nothing.
pub fn Partition.refine(edit self, take label: Label, subset: [K]) -> List<Split> fails UnknownKey {
  spec before = old self

  claim never panics
  claim terminates
  claim fails == subset.any(key => before.block_of(key) is none)
  claim if fails UnknownKey { index } {
    subset.find_where(key => before.block_of(key) is none) == index
  }

  claim if fails { identical(self, before) }
  claim identical(@keys, before.keys), @keys_ever() == before.keys_ever(), @never_reuses_ids(before)
  claim if succeeds { @is_refinement(before, subset) }
  claim if succeeds { @is_reported_by(result, before, subset) }
  claim if succeeds { @records_subset(before, subset, old label) }

  if subset.is_empty() { return [] }

  // The first half of the scratch space is for the keys' numbers, and the second is the layout's.
  // Most subsets are small, and those aren't worth an allocation.
  size = subset.size
  var on_stack = [u32(0); 32], on_heap = List<u32>()
  if 2 * size > on_stack.size { on_heap.grow_to(2 * size, 0) }
  edit scratch = if on_heap.is_empty() { on_stack[..2 * size] } else { on_heap[..] }

  @find_numbers(subset, edit scratch[..size])
  spec numbers = scratch[..size]
  prove every key, _ in @keys {
    @keys.position(key) is some(number) and numbers.has(u32(number)) == subset.has(key)
  }

  Refinement { splits, covers_last } = @layout.refine(scratch[..size], edit scratch[size..])
  prove identical(scratch[..size], numbers)

  // What the layout claims of numbers holds of the keys. Without this, a record's proof is slow.
  prove every a, _ in @keys {
    every b, _ in @keys {
      if @keys.position(a) is some(first) and @keys.position(b) is some(second) {
        (@layout.block_of(first) == @layout.block_of(second))
          == (before.layout.block_of(first) == before.layout.block_of(second)
            and subset.has(a) == subset.has(b))
      }
    }
  }

  prove every a, _ in @keys {
    every b, _ in @keys {
      if @keys.position(a) is some(first) and @keys.position(b) is some(second) {
        (@layout.rank(@layout.block_of(first)) < @layout.rank(@layout.block_of(second)))
          == if before.layout.block_of(first) == before.layout.block_of(second) {
            subset.has(a) and not subset.has(b)
          } else {
            before.layout.rank(before.layout.block_of(first))
              < before.layout.rank(before.layout.block_of(second))
          }
      }
    }
  }

  // The untouched block is always last. A subset that has all of it splits nothing there, but is
  // what separates those keys from any that arrive later.
  covers_untouched = covers_last and @lineage.untouched is not none
  prove every a in 0..@keys.size {
    if before.layout.block_of(a) == @lineage.untouched {
      numbers.has(u32(a)) == (covers_untouched or @layout.block_of(a) != @layout.last_block())
    }
  }

  if covers_untouched or not splits.is_empty() {
    @lineage.record(splits, covers_untouched, u32(@labels.size))
    @early.record(scratch[..size], u32(@labels.size))

    // The lineage's answers change just as the shortcut's do.
    prove every a in 0..@keys.size {
      lineage.whole_block(Int(@layout.block_of(a)), before.id_count(), splits)
        == Int(before.layout.block_of(a))
    }

    prove every a in 0..@keys.size {
      every b in 0..@keys.size {
        parting = @lineage.parting(Int(@layout.block_of(a)), Int(@layout.block_of(b)))
        earlier =
          before.lineage.parting(Int(before.layout.block_of(a)), Int(before.layout.block_of(b)))
        parting
          == if earlier is none and numbers.has(u32(a)) != numbers.has(u32(b)) {
            some(@labels.size)
          } else {
            earlier
          }
      }
    }

    // Only the keys of the untouched block had no first subset.
    prove every a in 0..@keys.size {
      was = before.layout.block_of(a)
      before.lineage.may_have_keys(Int(was))
        and (before.lineage.first_subset(Int(was)) == lineage.not_yet)
          == (was == before.lineage.untouched)
    }

    // Those that have left it are just the ones in this subset.
    prove every a in 0..@keys.size {
      if before.layout.block_of(a) == before.lineage.untouched {
        numbers.has(u32(a)) == (@layout.block_of(a) != @lineage.untouched)
      }
    }

    prove every a in 0..@keys.size {
      earlier = before.lineage.first_subset(Int(before.layout.block_of(a)))
      @lineage.first_subset(Int(@layout.block_of(a)))
        == if earlier == lineage.not_yet and numbers.has(u32(a)) { @labels.size } else { earlier }
    }

    @labels.push(label)
    proof subset_is_recorded(self, before, subset, numbers, old label)
  } else {
    proof subset_is_recorded(self, before, subset, numbers, old label)
  }

  splits
}

// Returns the label of the first subset that had one of two keys and not the other, or none if they
// still share a block. It takes time logarithmic in the number of keys ever added.
pub fn Partition.separator(self, a: read K, b: read K) -> read Label? fails UnknownKey {
  from self
  claim never panics
  claim terminates
  claim fails == (@block_of(a) is none or @block_of(b) is none)
  claim if fails UnknownKey { index } {
    index == if @block_of(a) is none { 0 } else { 1 }
  }

  claim if succeeds { (result is none) == (@block_of(a) == @block_of(b)) }
  claim if succeeds { identical(result, @parting_label(a, b)) }

  first = @number_of(a, 0)
  second = @number_of(b, 1)
  if @early.separator(first, second) is some(subset) { return @labels[subset] }
  @labels[try @lineage.separator(@layout.block_of(first), @layout.block_of(second))]
}

pub fn Partition.key_count(self) -> Size {
  claim never panics

  // It's the size of any list that has each of the partition's keys once, and no others.
  claim every listed: List<K> {
    if has_no_repeats(listed) and every key: K { listed.has(key) == (@block_of(key) is not none) } {
      result == listed.size
    }
  } by {
    same_keys_are_as_many(listed, @keys.keys())
  }

  @keys.size
}

// Returns how many blocks there are now, without those that have ended.
pub fn Partition.block_count(self) -> Size {
  claim never panics

  @layout.block_count()
}

// Returns how many identifiers have been given out. Every `Int(block)` is less than this.
pub fn Partition.id_count(self) -> Size {
  claim never panics

  @layout.id_count()
}

// Returns the block that holds a key, or none if the key isn't present.
pub fn Partition.block_of(self, key: read K) -> BlockId? {
  claim never panics

  @layout.block_of(try @keys.position(key))
}

// Lists the blocks in order, in time proportional to their number.
pub fn Partition.blocks(self) -> List<BlockId> {
  claim never panics
  claim terminates
  claim every block: BlockId { result.has(block) == @has_block(block) }
  claim result.size == @block_count()
  claim every j in 0..result.size {
    every i in 0..j { @comes_before(result[i], result[j]) }
  }

  @layout.blocks()
}

// Returns how many keys a block has, in constant time. One that has ended has 0.
pub fn Partition.size_of(self, block: BlockId) -> Size {
  require Int(block) < @id_count()
  claim never panics

  @layout.members(block).size
}

// Returns copies of a block's keys, in no particular order.
pub fn Partition.keys_in(self, block: BlockId) -> List<K> {
  require Int(block) < @id_count()
  claim never panics
  claim every key: K { result.has(key) == (@block_of(key) == block) }
  claim has_no_repeats(result), result.size == @size_of(block)
  claim (result.size > 0) == @has_block(block)

  if @layout.prefetch_after(block) is some(number) { @keys.value_at(number).prefetch(0) }
  @layout.members(block).map(number => @keys.key_at(number))
}

// Writes the number of each key in a subset. These lookups are most of a refinement's work.
inline fn Partition.find_numbers(self, subset: [K], edit numbers: [u32]) fails UnknownKey {
  proved require numbers.size == subset.size
  claim fails == subset.any(key => not @keys.has(key))
  claim if fails UnknownKey { index } { subset.find_where(key => not @keys.has(key)) == index }
  claim if succeeds {
    every index, key in subset { @keys.position(key) == Int(numbers[index]) }
  }

  // A parallel loop costs about a microsecond. That pays sooner if the keys don't fit in the cache.
  parallel_size = if @keys.size >= 1 << 18 { 128 } else { 512 }
  if subset.size < parallel_size {
    for index, key in subset {
      numbers[index] = @number_of(key, index)
      @layout.prefetch_place(numbers[index])
    }
  } else {
    numbers.parallel_chunks(min(subset.size / 16, 1024), (start, edit chunk) => {
      invariant every index, number in numbers {
        index >= start or number == @number_or_unknown(subset[index])
      }

      for at in 0..chunk.size {
        invariant every index in 0..at { chunk[index] == @number_or_unknown(subset[start + index]) }

        chunk[at] = @number_or_unknown(subset[start + at])
      }
    })

    if numbers.find(unknown) is some(index) { fail UnknownKey { index } }
  }
}

// No key has this number, since there are fewer than 2^32 of them.
const unknown = u32.max_value()

inline fn Partition.number_or_unknown(self, key: read K) -> u32 {
  u32(@keys.position(key) else return unknown)
}

fn Partition.number_of(self, key: read K, index: Size) -> u32 fails UnknownKey {
  u32(@keys.position(key) else fail UnknownKey { index })
}

// The claims above are written in terms of these definitions, which are never compiled.

// Each entry's key has that entry's position as its number, and so does any key that's equal to it.
// That's true of every Map, but the prover has to be told if part of a key has only one value.
spec fn is_numbering<K: Key + Copy + Owned>(keys: Map<K, PrefetchTarget>) -> Bool {
  (every key, _ in keys { keys.position(key) is not none })
    and (every number in 0..keys.size { keys.position(keys.key_at(number)) == number })
    and every a: K {
      every b: K {
        if a == b { keys.position(a) == keys.position(b) }
      }
    }
}

// This isn't `all_distinct(key => key)`, as a proof can't get past a function that returns `()`.
spec fn has_no_repeats<K: Key + Copy + Owned>(keys: [K]) -> Bool {
  every j in 0..keys.size {
    every i in 0..j { keys[j] != keys[i] }
  }
}

// Whether a block has been made and hasn't ended.
pub spec fn Partition.has_block(self, block: BlockId) -> Bool { @layout.has_block(block) }

// How many keys have ever been added, with the first ones and each return of one that was removed.
pub spec fn Partition.keys_ever(self) -> Int { @layout.numbers_ever() }

// How many different keys in a list aren't present.
pub spec fn Partition.absent_count(self, keys: [K]) -> Int {
  SpecSet.of(keys.filter(key => @block_of(key) is none)).size()
}

// The label of the first subset that has included a key since it last arrived, if any has.
pub spec fn Partition.first_subset(self, key: K) -> Label? {
  label_at(@labels, @lineage.first_subset(Int(try @block_of(key))))
}

// The label of the subset at which two keys' blocks parted, if they have.
spec fn Partition.parting_label(self, a: K, b: K) -> Label? {
  label_at(@labels, try @lineage.parting(Int(try @block_of(a)), Int(try @block_of(b))))
}

// Claims read the labels through this, and compare their positions. If the labels are functions and
// a program only has one, the prover can't tell that two reads of the same item are identical.
spec fn label_at<Label: Owned>(labels: List<Label>, subset: Int) -> Label? {
  opaque
  labels.get(subset)
}

// Where in `labels` the first subset that included a number is, or `lineage.not_yet`.
spec fn Partition.first_position(self, number: Size) -> u32 {
  @lineage.first_subset(Int(@layout.block_of(number)))
}

// Where in `labels` the separator of two numbers is, if they have one.
spec fn Partition.parting_position(self, a: Size, b: Size) -> Size? {
  @lineage.parting(Int(@layout.block_of(a)), Int(@layout.block_of(b)))
}

// A block that has ended stays that way.
pub spec fn Partition.never_reuses_ids(self, before: Partition<K, Label>) -> Bool {
  @id_count() >= before.id_count() and every block: BlockId {
    if @has_block(block) and Int(block) < before.id_count() { before.has_block(block) }
  }
}

// The keys that were present and still are have the same identifiers, order and separators.
pub spec fn Partition.keeps_others(self, before: Partition<K, Label>) -> Bool {
  every a: K {
    if @keys.has(a) and before.keys.has(a) {
      @block_of(a) == before.block_of(a)
        and identical(@first_subset(a), before.first_subset(a))
        and every b: K {
          if @keys.has(b) and before.keys.has(b) {
            identical(@separator(a, b), before.separator(a, b))
              and @comes_before(@block_of(a), @block_of(b))
                == before.comes_before(before.block_of(a), before.block_of(b))
          }
        }
    }
  }
}

// The listed keys are gone, and no others are.
pub spec fn Partition.is_removal(self, before: Partition<K, Label>, keys: [K]) -> Bool {
  @id_count() == before.id_count() and @keys_ever() == before.keys_ever() and every key: K {
    @keys.has(key) == (before.keys.has(key) and not keys.has(key))
  }
}

// The two names have changed places, so the new one has the key's block and past, and the old one
// is as unknown as the new one was. Every other key's answers are as they were.
pub spec fn Partition.is_renaming(self, before: Partition<K, Label>, key: K, new_name: K) -> Bool {
  (every a: K {
    was = exchanged(a, key, new_name)[0]
    @block_of(a) == before.block_of(was) and identical(@first_subset(a), before.first_subset(was))
  })
    and every a, _ in @keys {
      every b, _ in @keys {
        a_was = exchanged(a, key, new_name)[0]
        b_was = exchanged(b, key, new_name)[0]
        identical(@separator(a, b), before.separator(a_was, b_was))
      }
    }
}

// The name comes in an array, as a proof can't get past a function that returns `()`.
spec fn exchanged<K: Key + Copy + Owned>(name: K, first: K, second: K) -> [K; 1] {
  if name == first { [second] } else if name == second { [first] } else { [name] }
}

// The listed keys are present. Those that are new have been in no subset, and are in the block
// that's reported. It's last, and is only new if every older key has been in a subset.
pub spec fn Partition.is_addition(
  self,
  report: Addition,
  before: Partition<K, Label>,
  keys: [K],
) -> Bool {
  (every key: K { @keys.has(key) == (before.keys.has(key) or keys.has(key)) })
    and @key_count() == before.key_count() + report.new_keys
    and @keys_ever() == before.keys_ever() + report.new_keys
    and @id_count() == before.id_count() + Int(report.is_new_block)
    and @block_count() == before.block_count() + Int(report.is_new_block)
    and (report.block is none) == (report.new_keys == 0)
    and report.is_new_block
      == (report.new_keys > 0
        and every key, _ in before.keys { before.first_subset(key) is not none })
    and report.is_new_block == (report.block == BlockId(before.id_count()))
    and every key, _ in @keys {
      if not before.keys.has(key) {
        @block_of(key) == report.block and @first_subset(key) is none and every other, _ in @keys {
          identical(@separator(key, other), @first_subset(other))
            and identical(@separator(other, key), @first_subset(other))
            and (@block_of(other) == report.block or @comes_before(@block_of(other), report.block))
        }
      }
    }
}

// Whether one block is listed before another.
pub spec fn Partition.comes_before(self, a: BlockId?, b: BlockId?) -> Bool {
  a is some(first)
    and b is some(second)
    and Int(max(first, second)) < @id_count()
    and @layout.rank(first) < @layout.rank(second)
}

// Two keys share a block if they did before and the subset has both or neither. Keys that were
// apart stay in the same order, and otherwise the one that's in the subset goes first.
pub spec fn Partition.is_refinement(self, before: Partition<K, Label>, subset: [K]) -> Bool {
  every a, _ in @keys {
    every b, _ in @keys {
      were_together = before.block_of(a) == before.block_of(b)
      (@block_of(a) == @block_of(b)) == (were_together and subset.has(a) == subset.has(b))
        and @comes_before(@block_of(a), @block_of(b))
          == if were_together {
            subset.has(a) and not subset.has(b)
          } else {
            before.comes_before(before.block_of(a), before.block_of(b))
          }
    }
  }
}

// A subset's label is now the separator of the keys that it was the first to tell apart, and the
// first subset of those that it was the first to include. The earlier answers stay as they were.
pub spec fn Partition.records_subset(
  self,
  before: Partition<K, Label>,
  subset: [K],
  label: Label,
) -> Bool {
  (every a, _ in @keys {
    every b, _ in @keys {
      if before.block_of(a) != before.block_of(b) {
        identical(@separator(a, b), before.separator(a, b))
      } else if subset.has(a) != subset.has(b) {
        identical(@separator(a, b), some(label))
      }
    }
  })
    and every key, _ in @keys {
      is_first = before.first_subset(key) is none and subset.has(key)
      identical(@first_subset(key), if is_first { some(label) } else { before.first_subset(key) })
    }
}

// Each split made the next new block, of the keys on its smaller side. No other key changed blocks.
pub spec fn Partition.is_reported_by(
  self,
  splits: [Split],
  before: Partition<K, Label>,
  subset: [K],
) -> Bool {
  @block_count() == before.block_count() + splits.size
    and @id_count() == before.id_count() + splits.size
    and (every index, split in splits {
      Int(split.smaller) == before.id_count() + index
        and Int(split.larger) < before.id_count()
        and 0 < @size_of(split.smaller)
        and @size_of(split.smaller) <= @size_of(split.larger)
        and if @size_of(split.smaller) == @size_of(split.larger) { split.smaller_side == :inside }
    })
    and (every split in splits {
      every key, _ in @keys {
        if before.block_of(key) == split.larger { @block_of(key) == split.part(subset.has(key)) }
      }
    })
    and every key, _ in @keys {
      @block_of(key) == before.block_of(key) or any split in splits {
        before.block_of(key) == split.larger and @block_of(key) == split.smaller
      }
    }
}

// Keys that keep their blocks keep their separators too, if the lineage has only been added to.
proof fn others_are_kept<K: Key + Copy + Owned, Label: Owned>(
  after: Partition<K, Label>,
  before: Partition<K, Label>,
) {
  require identical(after.labels, before.labels), after.lineage.answers_as(before.lineage)
  require every a: K {
    if after.keys.position(a) is some(now) and before.keys.position(a) is some(was) {
      after.layout.block_of(now) == before.layout.block_of(was)
    }
  }

  require every a: K {
    every b: K {
      if after.keys.position(a) is some(a_now)
          and after.keys.position(b) is some(b_now)
          and before.keys.has(a)
          and before.keys.has(b) {
        first = after.layout.block_of(a_now)
        second = after.layout.block_of(b_now)
        (after.layout.rank(first) < after.layout.rank(second))
          == (before.layout.rank(first) < before.layout.rank(second))
      }
    }
  }

  claim after.keeps_others(before)

  prove every a: K {
    every b: K {
      if after.keys.has(a) and after.keys.has(b) and before.keys.has(a) and before.keys.has(b) {
        identical(after.parting_label(a, b), before.parting_label(a, b))
      }
    }
  }
}

// Two names that exchange their numbers exchange all of their answers.
proof fn names_are_exchanged<K: Key + Copy + Owned, Label: Owned>(
  after: Partition<K, Label>,
  before: Partition<K, Label>,
  key: K,
  new_name: K,
) {
  require identical(after.layout, before.layout), identical(after.lineage, before.lineage)
  require identical(after.labels, before.labels)
  require every name: K {
    was = exchanged(name, key, new_name)[0]
    after.keys.position(name) == before.keys.position(was)
  }

  claim after.is_renaming(before, key, new_name)

  prove every a, _ in after.keys {
    every b, _ in after.keys {
      a_was = exchanged(a, key, new_name)[0]
      b_was = exchanged(b, key, new_name)[0]
      identical(after.parting_label(a, b), before.parting_label(a_was, b_was))
    }
  }
}

// What the lineage says of a subset's position holds of its label.
proof fn subset_is_recorded<K: Key + Copy + Owned, Label: Owned>(
  after: Partition<K, Label>,
  before: Partition<K, Label>,
  subset: [K],
  numbers: [u32],
  label: Label,
) {
  spec position = before.labels.size

  require identical(after.keys, before.keys)
  require identical(after.labels, before.labels) or identical(after.labels, before.labels + [label])
  require every key, _ in after.keys {
    after.keys.position(key) is some(number) and numbers.has(u32(number)) == subset.has(key)
  }

  require every a in 0..after.keys.size {
    every b in 0..after.keys.size {
      earlier = before.parting_position(a, b)
      is_first = earlier is none and numbers.has(u32(a)) != numbers.has(u32(b))
      after.parting_position(a, b) == if is_first { some(position) } else { earlier }
    }
  }

  require every a in 0..after.keys.size {
    earlier = before.first_position(a)
    is_first = earlier == lineage.not_yet and numbers.has(u32(a))
    after.first_position(a) == if is_first { position } else { earlier }
  }

  claim after.records_subset(before, subset, label)

  prove after.labels.size == position or identical(label_at(after.labels, position), some(label))
  prove every at in 0..position {
    identical(label_at(after.labels, at), label_at(before.labels, at))
  }

  prove every a, _ in after.keys {
    every b, _ in after.keys {
      if before.block_of(a) != before.block_of(b) {
        identical(after.parting_label(a, b), before.parting_label(a, b))
      } else if subset.has(a) != subset.has(b) {
        identical(after.parting_label(a, b), some(label))
      }
    }
  }
}

// The keys that have been in no subset are those of the untouched block. It's last, and any other
// key was separated from them by its first subset.
proof fn untouched_keys<K: Key + Copy + Owned, Label: Owned>(partition: Partition<K, Label>) {
  spec untouched = partition.lineage.untouched

  claim every key, _ in partition.keys {
    (partition.first_subset(key) is none) == (partition.block_of(key) == untouched)
  }

  claim untouched is none or any key, _ in partition.keys { partition.block_of(key) == untouched }
  claim every key, _ in partition.keys {
    every other, _ in partition.keys {
      if partition.block_of(key) == untouched {
        identical(partition.separator(key, other), partition.first_subset(other))
          and identical(partition.separator(other, key), partition.first_subset(other))
          and (partition.block_of(other) == untouched
            or partition.comes_before(partition.block_of(other), untouched))
      }
    }
  }

  lineage.untouched_parts(partition.lineage)
  prove every key, _ in partition.keys {
    every other, _ in partition.keys {
      if partition.block_of(key) == untouched {
        identical(partition.parting_label(key, other), partition.first_subset(other))
          and identical(partition.parting_label(other, key), partition.first_subset(other))
      }
    }
  }

  if partition.layout.last_number() is some(last) {
    prove partition.keys.position(partition.keys.key_at(last)) == last
  }
}

proof fn maps_are_numberings<K: Key + Copy + Owned>(keys: Map<K, PrefetchTarget>) {
  claim is_numbering(keys)
}

proof fn same_keys_are_as_many<K: Key + Copy + Owned>(left: [K], right: [K]) {
  require has_no_repeats(left), has_no_repeats(right)
  require (every key in left { right.has(key) }), every key in right { left.has(key) }
  claim left.size == right.size

  pigeonhole_in_range(left, key => right.find(key) else 0, 0, right.size)
  pigeonhole_in_range(right, key => left.find(key) else 0, 0, left.size)
}
