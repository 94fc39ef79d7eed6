// Records which block each block was split from, and by which subset.
//
// The blocks form a tree, with block 0 at its root. A new block is the smaller part of its parent,
// so it starts with at most half of the keys that its parent started with. With n keys, the tree is
// therefore at most log2(n) deep.

import ./layout { BlockId, Split }

type Origin { parent: u32, subset: u32 }

// Block 0 has no origin, so block b's is at b - 1.
pub type Lineage { origins: List<Origin> }
  // A block is newer than its parent.
  claim every index, origin in @origins { origin.parent <= index }

pub fn Lineage.new() -> Lineage { Lineage { origins: [] } }

// Adds the blocks that one subset made. It has to be given every split, in order.
pub fn Lineage.record(edit self, splits: [Split], subset: u32) {
  proved require every split in splits { Int(split.larger) < @block_count() }
  claim @block_count() == old @block_count() + splits.size
  claim if (old self).has_subsets_below(subset) { @has_subsets_below(subset + 1) }

  // Blocks that were apart keep their separator, and the parts of one block get this subset.
  claim every a in 0..@block_count() {
    every b in 0..@block_count() {
      whole_a = whole_block(a, old @block_count(), splits)
      whole_b = whole_block(b, old @block_count(), splits)
      @parting(a, b)
        == if whole_a == whole_b and a != b {
          some(subset)
        } else {
          (old self).parting(whole_a, whole_b)
        }
    }
  }

  spec before = self
  for split in splits {
    @origins.push(Origin { parent: u32(Int(split.larger)), subset })
  }

  // The older blocks never lead to the new ones.
  prove every a in 0..before.block_count() {
    every b in 0..before.block_count() { @parting(a, b) == before.parting(a, b) }
  }
}

// Returns the subset that first separated the keys of two blocks, or none if they're one block.
//
// It goes back in time, by undoing the split that made the newer of the two, until they meet.
pub fn Lineage.separator(self, a: BlockId, b: BlockId) -> Size? {
  proved require Int(a) < @block_count(), Int(b) < @block_count()
  claim result == @parting(Int(a), Int(b))

  var older = Int(min(a, b)), newer = Int(max(a, b))
  while older != newer {
    invariant older <= newer, newer < @block_count()
    invariant @parting(older, newer) == @parting(Int(a), Int(b))
    decreases newer

    Origin { parent, subset } = @origins[newer - 1]
    if parent == older { return subset }

    // An importer's `must terminate` doesn't use the type's claim, so it needs to see this.
    if parent >= newer { never }
    (older, newer) = (min(older, parent), max(older, parent))
  }

  none
}

// The claims above are written in terms of these definitions, which are never compiled.

pub spec fn Lineage.block_count(self) -> Int { @origins.size + 1 }

pub spec fn Lineage.has_subsets_below(self, limit: Int) -> Bool {
  every origin in @origins { origin.subset < limit }
}

// The subset at which two blocks' lines of descent part.
pub spec fn Lineage.parting(self, a: Int, b: Int) -> Size? {
  claim (result is none) == (a == b or min(a, b) < 0 or max(a, b) > @origins.size)
  claim if result is some(subset) {
    any origin in @origins { origin.subset == subset }
  }

  decreases max(max(a, b), 0)

  if a == b or min(a, b) < 0 or max(a, b) > @origins.size { return none }
  origin = @origins[max(a, b) - 1]
  if origin.parent == min(a, b) { origin.subset } else { @parting(origin.parent, min(a, b)) }
}

// The block that another was part of before some splits, when there were `count` blocks.
pub spec fn whole_block(block: Int, count: Int, splits: [Split]) -> Int {
  if count <= block < count + splits.size { Int(splits[block - count].larger) } else { block }
}
