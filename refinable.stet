// Keeps keys in ordered blocks, which split whenever a subset tells their keys apart.

pub module

import ./internal/layout { Layout }

pub type BlockId = layout.BlockId

// The layout knows each key by its number, which is its position in `keys`.
pub type Partition<K: Key + Copy + Owned> { keys: Set<K>, layout: Layout }

// Starts with all of the keys in block 0, or with no blocks if there are no keys. A key that's
// listed twice counts once.
pub fn Partition.new(keys: [K]) -> Partition<K> {
  distinct_keys = Set.of(keys)
  Partition { layout: Layout(distinct_keys.size), keys: distinct_keys }
}

pub fn Partition.key_count(self) -> Size { @keys.size }

pub fn Partition.block_count(self) -> Size { @layout.block_count() }

// Returns the block that holds a key, or none if the key was never supplied.
pub fn Partition.block_of(self, key: read K) -> BlockId? {
  @layout.block_of(try @keys.position(key))
}

// Lists the blocks in order, in time proportional to their number.
pub fn Partition.blocks(self) -> List<BlockId> { @layout.blocks() }

// Returns how many keys a block has, in constant time.
pub fn Partition.size_of(self, block: BlockId) -> Size {
  require Int(block) < @block_count()

  @layout.members(block).size
}

// Returns copies of a block's keys, in no particular order.
pub fn Partition.keys_in(self, block: BlockId) -> List<K> {
  require Int(block) < @block_count()

  @layout.members(block).map(number => @keys.key_at(number))
}
