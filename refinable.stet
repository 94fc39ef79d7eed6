// Keeps keys in ordered blocks, which split whenever a subset tells their keys apart, and
// remembers which subset first separated any two keys.

pub module

import ./internal/layout { Layout }
import ./internal/lineage { Lineage }

pub type BlockId = layout.BlockId
pub type Side = layout.Side
pub type Split = layout.Split

// A call named a key that the partition wasn't made with.
pub data UnknownKey<K: Owned> { key: K }

// A partition of keys of type K, whose subsets have labels of type Label.
pub type Partition<K: Key + Copy + Owned, Label: Owned = Text> {
  keys: Set<K>,
  labels: List<Label> = [],      // Only those of subsets that split something.
  layout: Layout,                // It knows a key by its position in `keys`.
  lineage: Lineage = Lineage(),  // It knows a subset by its position in `labels`.
}
  claim @layout.size() == @keys.size, @layout.is_unmarked()
  claim @lineage.block_count() == max(@layout.block_count(), 1),
    @lineage.has_subsets_below(@labels.size)

// Starts with all of the keys in block 0, or with no blocks if there are no keys. A key that's
// listed twice counts once.
pub fn Partition.new(keys: [K]) -> Partition<K, Label> {
  distinct_keys = Set.of(keys)
  Partition { layout: Layout(distinct_keys.size), keys: distinct_keys }
}

// Splits each block that has keys both inside and outside the subset, in time proportional to the
// subset. The two parts take the block's place, with the inside part first. The splits are returned
// in the order that the subset first names their blocks.
//
// A key that's listed twice counts once. If any key is unknown, this fails and changes nothing.
pub fn Partition.refine(edit self, take label: Label, subset: [K]) -> List<Split>
    fails UnknownKey<K> {
  numbers = subset.map(key => @number_of(key))
  splits = @layout.refine(numbers)
  if not splits.is_empty() {
    @lineage.record(splits, @labels.size)
    @labels.push(label)
  }

  splits
}

// Returns the label of the first subset that had one of two keys and not the other, or none if they
// still share a block. It takes time logarithmic in the number of keys.
pub fn Partition.separator(self, a: read K, b: read K) -> read Label? fails UnknownKey<K> {
  from self

  block_a = @layout.block_of(@number_of(a))
  block_b = @layout.block_of(@number_of(b))
  @labels[try @lineage.separator(block_a, block_b)]
}

pub fn Partition.key_count(self) -> Size { @keys.size }

pub fn Partition.block_count(self) -> Size { @layout.block_count() }

// Returns the block that holds a key, or none if the key was never supplied.
pub fn Partition.block_of(self, key: read K) -> BlockId? {
  @layout.block_of(try @keys.position(key))
}

// Lists the blocks in order, in time proportional to their number.
pub fn Partition.blocks(self) -> List<BlockId> { @layout.blocks() }

// Returns how many keys a block has, in constant time.
pub fn Partition.size_of(self, block: BlockId) -> Size {
  require Int(block) < @block_count()

  @layout.members(block).size
}

// Returns copies of a block's keys, in no particular order.
pub fn Partition.keys_in(self, block: BlockId) -> List<K> {
  require Int(block) < @block_count()

  @layout.members(block).map(number => @keys.key_at(number))
}

fn Partition.number_of(self, key: read K) -> Size fails UnknownKey<K> {
  @keys.position(key) else fail UnknownKey<K> { key }
}
