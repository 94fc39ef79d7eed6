// Records which block each block was split from, and by which subset.
//
// The blocks form a tree, with block 0 at its root. A new block is the smaller part of its parent,
// so it starts with at most half of the keys that its parent started with. With n keys, the tree is
// therefore at most log2(n) deep.

import ./layout { BlockId, Split }

type Origin { parent: BlockId, subset: Size }

// Block 0 has no origin, so block b's is at b - 1.
pub type Lineage { origins: List<Origin> }

pub fn Lineage.new() -> Lineage { Lineage { origins: [] } }

// Adds the blocks that one subset made. It has to be given every split, in order.
pub fn Lineage.record(edit self, splits: [Split], subset: Size) {
  for split in splits { @origins.push(Origin { parent: split.larger, subset }) }
}

// Returns the subset that first separated the keys of two blocks, or none if they're one block.
//
// It goes back in time, by undoing the split that made the newer of the two, until they meet.
pub fn Lineage.separator(self, a: BlockId, b: BlockId) -> Size? {
  var older = min(a, b), newer = max(a, b)
  while older != newer {
    Origin { parent, subset } = @origins[Int(newer) - 1]
    if parent == older { return subset }
    (older, newer) = (min(older, parent), max(older, parent))
  }

  none
}
