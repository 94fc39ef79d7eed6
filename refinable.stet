// Keeps keys in ordered blocks, which split whenever a subset tells their keys apart.

pub module

import ./internal/layout { Layout }

pub type BlockId = layout.BlockId
pub type Side = layout.Side
pub type Split = layout.Split

// A call named a key that the partition wasn't made with.
pub data UnknownKey<K: Owned> { key: K }

// The layout knows each key by its number, which is its position in `keys`.
pub type Partition<K: Key + Copy + Owned> { keys: Set<K>, layout: Layout }

// Starts with all of the keys in block 0, or with no blocks if there are no keys. A key that's
// listed twice counts once.
pub fn Partition.new(keys: [K]) -> Partition<K> {
  distinct_keys = Set.of(keys)
  Partition { layout: Layout(distinct_keys.size), keys: distinct_keys }
}

// Splits each block that has keys both inside and outside the subset, in time proportional to the
// subset. The two parts take the block's place, with the inside part first. The splits are returned
// in the order that the subset first names their blocks.
//
// A key that's listed twice counts once. If any key is unknown, this fails and changes nothing.
pub fn Partition.refine(edit self, subset: [K]) -> List<Split> fails UnknownKey<K> {
  numbers = subset.map(key => @number_of(key))
  @layout.refine(numbers)
}

pub fn Partition.key_count(self) -> Size { @keys.size }

pub fn Partition.block_count(self) -> Size { @layout.block_count() }

// Returns the block that holds a key, or none if the key was never supplied.
pub fn Partition.block_of(self, key: read K) -> BlockId? {
  @layout.block_of(try @keys.position(key))
}

// Lists the blocks in order, in time proportional to their number.
pub fn Partition.blocks(self) -> List<BlockId> { @layout.blocks() }

// Returns how many keys a block has, in constant time.
pub fn Partition.size_of(self, block: BlockId) -> Size {
  require Int(block) < @block_count()

  @layout.members(block).size
}

// Returns copies of a block's keys, in no particular order.
pub fn Partition.keys_in(self, block: BlockId) -> List<K> {
  require Int(block) < @block_count()

  @layout.members(block).map(number => @keys.key_at(number))
}

fn Partition.number_of(self, key: read K) -> Size fails UnknownKey<K> {
  @keys.position(key) else fail UnknownKey<K> { key }
}
