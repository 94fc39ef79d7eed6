// Records which block each block was split from, and by which subset.
//
// The keys that one subset was the first to include are a family. They start in one block, and the
// blocks that come from it form a tree, with that one at its root. The untouched block, whose keys
// have been in no subset, is a tree by itself. Keys of two families were separated by the earlier
// of their first subsets, so the trees don't have to be joined.
//
// No key ever joins a family, and a new block is the smaller part of its parent. So a block starts
// with at most half of the keys that its parent started with, and a tree of n keys is at most
// log2(n) deep. One tree for all blocks would have no such limit, as the untouched block can grow.

import ./layout { BlockId, Split }

// A root is its own parent, and has its family's first subset.
type Origin { parent: u32, subset: u32 }

// The first subset of keys that have been in none. It comes after every real one.
pub const not_yet = u32.max_value()

pub type Lineage {
  origins: List<Origin> = [],  // By block.
  pub readonly untouched: BlockId? = none,
}
  claim @origins.size <= u32.max_value()
  // A block is newer than its parent, and both have been in a subset.
  claim every block, origin in @origins {
    origin.parent == block
      or (origin.parent < block
        and origin.subset != not_yet
        and @origins[origin.parent].subset != not_yet)
  }
  claim if @untouched is some(block) {
    Int(block) < @origins.size and @origins[Int(block)].subset == not_yet
  }

pub fn Lineage.new() -> Lineage { Lineage {} }

// Adds a block of keys that have been in no subset.
pub fn Lineage.start_untouched(edit self) {
  proved require @origins.size < u32.max_value()
  claim @id_count() == old @id_count() + 1, @untouched == BlockId(old @id_count())
  claim @first_subset(old @id_count()) == not_yet
  claim every a in 0..old @id_count() {
    @first_subset(a) == (old self).first_subset(a)
      and @parting(a, old @id_count()) == Size(@first_subset(a))
      and @parting(old @id_count(), a) == Size(@first_subset(a))
      and every b in 0..old @id_count() { @parting(a, b) == (old self).parting(a, b) }
  }

  block = u32(@origins.size)
  @origins.push(Origin { parent: block, subset: not_yet })
  @untouched = BlockId(block)
}

// Records that a block has lost its last key. Its origin stays, as others may descend from it.
pub fn Lineage.end(edit self, block: BlockId) {
  if block == @untouched { @untouched = none }
}

// Adds the blocks that one subset made. It has to be given every split, in order, and be told if
// the subset had the whole of the untouched block.
pub fn Lineage.record(edit self, splits: [Split], covers_untouched: Bool, subset: u32) {
  proved require @origins.size + splits.size <= u32.max_value()
  proved require subset != not_yet, @has_subsets_below(subset)
  proved require every split in splits { @may_have_keys(Int(split.larger)) }
  proved require every index, split in splits { Int(split.smaller) == @origins.size + index }
  claim @id_count() == old @id_count() + splits.size, @has_subsets_below(subset + 1)

  // Blocks that were apart keep their separator, and the parts of one block get this subset.
  claim every a in 0..@id_count() {
    every b in 0..@id_count() {
      whole_a = whole_block(a, old @id_count(), splits)
      whole_b = whole_block(b, old @id_count(), splits)
      if (old self).may_have_keys(whole_a) and (old self).may_have_keys(whole_b) {
        @parting(a, b)
          == if whole_a == whole_b and a != b {
            some(subset)
          } else {
            (old self).parting(whole_a, whole_b)
          }
      }
    }
  }

  for split in splits {
    if split.larger == @untouched {
      @split_untouched(split, subset)
    } else {
      @origins.push(Origin { parent: u32(Int(split.larger)), subset })
    }
  }

  if covers_untouched and @untouched.take() is some(block) { @origins[Int(block)].subset = subset }
}

// The part inside the subset starts a family, and the part outside it is still untouched.
fn Lineage.split_untouched(edit self, split: Split, subset: u32) {
  Split { larger, smaller, smaller_side } = split
  (inside, outside) = if smaller_side == :inside { (smaller, larger) } else { (larger, smaller) }
  @start_untouched()
  @origins[Int(inside)].subset = subset
  @untouched = outside
}

// Returns the subset that first separated the keys of two blocks, or none if they're one block.
//
// It goes back in time, by undoing the split that made the newer of the two, until they meet.
pub fn Lineage.separator(self, a: BlockId, b: BlockId) -> Size? {
  proved require Int(a) < @origins.size, Int(b) < @origins.size
  claim result == @parting(Int(a), Int(b))

  var older = Int(min(a, b)), newer = Int(max(a, b))
  while older != newer {
    invariant older <= newer, newer < @origins.size
    invariant @parting(older, newer) == @parting(Int(a), Int(b))
    decreases newer

    Origin { parent, subset } = @origins[newer]
    if parent == older { return subset }

    // A root is the oldest block of its family, so the other is of a different one.
    if parent >= newer { return min(subset, @find_first_subset(older)) }
    (older, newer) = (min(older, parent), max(older, parent))
  }

  none
}

fn Lineage.find_first_subset(self, block: Size) -> u32 {
  proved require block < @origins.size
  claim result == @first_subset(block)

  var ancestor = block
  while @origins[ancestor].parent < ancestor {
    invariant ancestor <= block, @first_subset(ancestor) == @first_subset(block)
    decreases ancestor

    ancestor = @origins[ancestor].parent
  }

  @origins[ancestor].subset
}

// The claims above are written in terms of these definitions, which are never compiled.

pub spec fn Lineage.id_count(self) -> Int { @origins.size }

pub spec fn Lineage.has_subsets_below(self, limit: Int) -> Bool {
  every origin in @origins { origin.subset < limit or origin.subset == not_yet }
}

// It rules out a block that ended while it was untouched.
pub spec fn Lineage.may_have_keys(self, block: Int) -> Bool {
  0 <= block < @origins.size
    and (@origins[block].subset != not_yet or @untouched is some(id) and Int(id) == block)
}

// The first subset that included a block's keys.
pub spec fn Lineage.first_subset(self, block: Int) -> u32 {
  decreases max(block, 0)

  origin = @origins.get(block) else return not_yet
  if origin.parent < block { @first_subset(origin.parent) } else { origin.subset }
}

// The subset at which two blocks' lines of descent part.
pub spec fn Lineage.parting(self, a: Int, b: Int) -> Size? {
  claim (result is none) == (a == b or min(a, b) < 0 or max(a, b) >= @origins.size)
  decreases max(max(a, b), 0)

  if a == b or min(a, b) < 0 or max(a, b) >= @origins.size { return none }
  origin = @origins[max(a, b)]
  if origin.parent == min(a, b) { return origin.subset }
  if origin.parent >= max(a, b) { return min(origin.subset, @first_subset(min(a, b))) }
  @parting(origin.parent, min(a, b))
}

// The block that another was part of before some splits, when there were `count` blocks.
pub spec fn whole_block(block: Int, count: Int, splits: [Split]) -> Int {
  if count <= block < count + splits.size { Int(splits[block - count].larger) } else { block }
}
