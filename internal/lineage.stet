// Records which block each block was split from, and by which subset. It knows a subset by its
// slot, which is where the partition keeps its label.
//
// The keys that one subset was the first to include are a family. They start in one block, and the
// blocks that come from it form a tree, with that one at its root. The untouched block, whose keys
// have been in no subset, is a tree by itself. Keys of two families were separated by the earlier
// of their first subsets, so the trees don't have to be joined.
//
// No key ever joins a family, and a new block is the smaller part of its parent. So a block starts
// with at most half of the keys that its parent started with, and a tree of n keys is at most
// log2(n) deep. One tree for all blocks would have no such limit, as the untouched block can grow.

import ./layout { BlockId, Split }

// A root is its own parent, and has its family's first subset.
type Origin { parent: u32, subset: u32 }

// The first subset of keys that have been in none. It comes after every real one.
pub const not_yet = u32.max_value()

pub type Lineage {
  origins: List<Origin> = [],  // By block.
  pub readonly untouched: BlockId? = none,
}
  claim @origins.size <= layout.capacity
  // A block is newer than its parent, and both have been in a subset.
  claim every block, origin in @origins {
    origin.parent == block
      or (origin.parent < block
        and origin.subset != not_yet
        and @origins[origin.parent].subset != not_yet)
  }
  claim if @untouched is some(block) {
    Int(block) < @origins.size and @origins[Int(block)].subset == not_yet
  }

pub fn Lineage.new() -> Lineage { Lineage {} }

// Adds a block of keys that have been in no subset.
pub fn Lineage.start_untouched(edit self) {
  proved require @origins.size < layout.capacity
  claim @origins == old @origins + [Origin { parent: u32(old @origins.size), subset: not_yet }]
  claim @untouched == BlockId(old @id_count()), @answers_as(old self)

  spec before = self
  block = u32(@origins.size)
  @origins.push(Origin { parent: block, subset: not_yet })
  @untouched = BlockId(block)
  proof answers_stay(self, before)
}

// Records that a block has lost its last key. Its origin stays, as others may descend from it.
pub fn Lineage.end(edit self, block: BlockId) {
  claim @origins == old @origins, @answers_as(old self)
  claim @untouched == if block == old @untouched { none } else { old @untouched }

  if block == @untouched { @untouched = none }
}

// Adds the blocks that one subset made. It has to be given every split, in order, and be told if
// the subset had the whole of the untouched block.
pub fn Lineage.record(edit self, splits: [Split], covers_untouched: Bool, subset: u32) {
  proved require @origins.size + splits.size <= layout.capacity
  proved require subset != not_yet, @has_subsets_below(subset)
  proved require splits.all_distinct(split => split.larger)
  proved require every index, split in splits {
    Int(split.smaller) == @origins.size + index
      and @may_have_keys(Int(split.larger))
      and not (covers_untouched and split.larger == @untouched)
  }

  claim @id_count() == old @id_count() + splits.size, @has_subsets_below(subset + 1)
  claim @records_untouched(old self, splits, covers_untouched)
  claim @records_first_subsets(old self, splits, subset),
    @records_partings(old self, splits, subset)

  spec before = self
  for split in splits {
    @origins.push(Origin { parent: u32(Int(split.larger)), subset })
  }

  // What the subset had of the untouched block starts a family, and the rest is still untouched.
  if @untouched is some(block) {
    if covers_untouched {
      @origins[Int(block)].subset = subset
      @untouched = none
    } else if splits.first_where(split => split.larger == block) is some(split) {
      @origins[Int(split.smaller)].parent = u32(Int(split.smaller))
      if split.smaller_side == :outside {
        @origins[Int(block)].subset = subset
        @origins[Int(split.smaller)].subset = not_yet
        @untouched = split.smaller
      }
    }
  }

  proof others_agree(self, before)
  prove every a in 0..@id_count() {
    every b in 0..@id_count() {
      if before.untouched == BlockId(whole_block(a, before.id_count(), splits)) and a != b {
        @parting(a, b) == Size(min(@origins[a].subset, @first_subset(b)))
          and @parting(b, a) == @parting(a, b)
      }
    }
  } by {
    lone_block_parts(self, a, b)
  }

  prove every a in 0..before.id_count() {
    every b in 0..before.id_count() {
      if before.untouched == BlockId(a) and a != b {
        before.parting(a, b) == Size(before.first_subset(b))
          and before.parting(b, a) == before.parting(a, b)
      }
    }
  } by {
    lone_block_parts(before, a, b)
  }
}

// Returns the subset that first separated the keys of two blocks, or none if they're one block.
//
// It goes back in time, by undoing the split that made the newer of the two, until they meet.
pub fn Lineage.separator(self, a: BlockId, b: BlockId) -> Size? {
  proved require Int(a) < @origins.size, Int(b) < @origins.size
  claim result == @parting(Int(a), Int(b))

  var older = Int(min(a, b)), newer = Int(max(a, b))
  while older != newer {
    invariant older <= newer, newer < @origins.size
    invariant @parting(older, newer) == @parting(Int(a), Int(b))
    decreases newer

    Origin { parent, subset } = @origins[newer]
    if parent == older { return subset }

    // A root is the oldest block of its family, so the other is of a different one.
    if parent >= newer { return min(subset, @find_first_subset(older)) }
    (older, newer) = (min(older, parent), max(older, parent))
  }

  none
}

fn Lineage.find_first_subset(self, block: Size) -> u32 {
  proved require block < @origins.size
  claim result == @first_subset(block)

  var ancestor = block
  while @origins[ancestor].parent < ancestor {
    decreases ancestor

    ancestor = @origins[ancestor].parent
  }

  @origins[ancestor].subset
}

// The claims above are written in terms of these definitions, which are never compiled.

pub spec fn Lineage.id_count(self) -> Int { @origins.size }

pub spec fn Lineage.has_subsets_below(self, limit: Int) -> Bool {
  every origin in @origins { origin.subset < limit or origin.subset == not_yet }
}

// It rules out a block that ended while it was untouched.
pub spec fn Lineage.may_have_keys(self, block: Int) -> Bool {
  0 <= block < @origins.size
    and (@origins[block].subset != not_yet or @untouched is some(id) and Int(id) == block)
}

// The first subset that included a block's keys.
pub spec fn Lineage.first_subset(self, block: Int) -> u32 {
  claim if 0 <= block < @origins.size {
    (result == not_yet) == (@origins[block].subset == not_yet)
      and any origin in @origins { origin.subset == result }
  }

  decreases max(block, 0)

  origin = @origins.get(block) else return not_yet
  if origin.parent < block { @first_subset(origin.parent) } else { origin.subset }
}

// The subset at which two blocks' lines of descent part.
pub spec fn Lineage.parting(self, a: Int, b: Int) -> Size? {
  claim (result is none) == (a == b or min(a, b) < 0 or max(a, b) >= @origins.size)
  claim if result is some(subset) {
    (subset == not_yet) == (@origins[a].subset == not_yet and @origins[b].subset == not_yet)
      and any origin in @origins { origin.subset == subset }
  }

  decreases max(max(a, b), 0)

  if a == b or min(a, b) < 0 or max(a, b) >= @origins.size { return none }
  origin = @origins[max(a, b)]
  if origin.parent == min(a, b) { return origin.subset }
  if origin.parent >= max(a, b) { return min(origin.subset, @first_subset(min(a, b))) }
  @parting(origin.parent, min(a, b))
}

// After a subset, what's still untouched is the part of that block that was outside it.
pub spec fn Lineage.records_untouched(
  self,
  before: Lineage,
  splits: [Split],
  covers_untouched: Bool,
) -> Bool {
  (every split in splits {
    if split.larger == before.untouched { @untouched == split.part(false) }
  })
    and if every split in splits { split.larger != before.untouched } {
      @untouched == if covers_untouched { none } else { before.untouched }
    }
}

// It's the first subset of the rest of that block, and of no other.
pub spec fn Lineage.records_first_subsets(
  self,
  before: Lineage,
  splits: [Split],
  subset: u32,
) -> Bool {
  every a in 0..@id_count() {
    whole = whole_block(a, before.id_count(), splits)
    if before.may_have_keys(whole) {
      is_first = BlockId(whole) == before.untouched and BlockId(a) != @untouched
      @may_have_keys(a)
        and @first_subset(a) == if is_first { subset } else { before.first_subset(whole) }
    }
  }
}

// Blocks that were apart keep their separator, and the parts of one block get the subset.
pub spec fn Lineage.records_partings(self, before: Lineage, splits: [Split], subset: u32) -> Bool {
  every a in 0..@id_count() {
    every b in 0..@id_count() {
      whole_a = whole_block(a, before.id_count(), splits)
      whole_b = whole_block(b, before.id_count(), splits)
      if before.may_have_keys(whole_a) and before.may_have_keys(whole_b) {
        @parting(a, b)
          == if whole_a == whole_b and a != b {
            some(subset)
          } else {
            before.parting(whole_a, whole_b)
          }
      }
    }
  }
}

// Whether the blocks that there were before give the same answers as they did.
pub spec fn Lineage.answers_as(self, before: Lineage) -> Bool {
  every a in 0..before.id_count() {
    @first_subset(a) == before.first_subset(a)
      and every b in 0..before.id_count() { @parting(a, b) == before.parting(a, b) }
  }
}

// The same, but only of the blocks that had been in a subset.
spec fn Lineage.agrees_with(self, before: Lineage) -> Bool {
  every a in 0..before.id_count() {
    if before.first_subset(a) != not_yet {
      @first_subset(a) == before.first_subset(a) and every b in 0..before.id_count() {
        if before.first_subset(b) != not_yet { @parting(a, b) == before.parting(a, b) }
      }
    }
  }
}

// The block that another was part of before some splits, when there were `count` blocks.
pub spec fn whole_block(block: Int, count: Int, splits: [Split]) -> Int {
  if count <= block < count + splits.size { Int(splits[block - count].larger) } else { block }
}

// Keys that have been in no subset are separated from any others by those keys' first subset.
pub proof fn untouched_parts(lineage: Lineage) {
  claim every a in 0..lineage.id_count() {
    every b in 0..lineage.id_count() {
      if lineage.first_subset(a) == not_yet and a != b {
        lineage.parting(a, b) == Size(lineage.first_subset(b))
          and lineage.parting(b, a) == lineage.parting(a, b)
      }
    }
  } by {
    lone_block_parts(lineage, a, b)
  }
}

// A block that's a tree by itself parts from any other at the earlier of their first subsets.
proof fn lone_block_parts(lineage: Lineage, lone: Int, other: Int) {
  require 0 <= lone < lineage.id_count(), 0 <= other < lineage.id_count(), lone != other
  require every block, origin in lineage.origins { (origin.parent == lone) == (block == lone) }
  claim lineage.parting(lone, other)
    == Size(min(lineage.origins[lone].subset, lineage.first_subset(other)))
  claim lineage.parting(other, lone) == lineage.parting(lone, other)
  decreases other

  parent = lineage.origins[other].parent
  if parent < other { lone_block_parts(lineage, lone, parent) }
}

// The older blocks never lead to the new ones.
proof fn answers_stay(after: Lineage, before: Lineage) {
  require before.origins.is_prefix_of(after.origins)
  claim after.answers_as(before)

  others_agree(after, before)
}

// A block that has been in a subset only leads to others that have.
proof fn others_agree(after: Lineage, before: Lineage) {
  require before.id_count() <= after.id_count()
  require every block, origin in before.origins {
    origin.subset == not_yet or after.origins[block] == origin
  }

  claim after.agrees_with(before)

  prove every a in 0..before.id_count() {
    if before.origins[a].subset != not_yet { after.first_subset(a) == before.first_subset(a) }
  }

  prove every a in 0..before.id_count() {
    every b in 0..before.id_count() {
      if before.origins[a].subset != not_yet and before.origins[b].subset != not_yet {
        after.parting(a, b) == before.parting(a, b)
      }
    }
  } by {
    pair_agrees(after, before, a, b)
  }
}

proof fn pair_agrees(after: Lineage, before: Lineage, a: Int, b: Int) {
  require 0 <= min(a, b), max(a, b) < before.id_count() <= after.id_count()
  require before.origins[a].subset != not_yet, before.origins[b].subset != not_yet
  require every block, origin in before.origins {
    origin.subset == not_yet
      or (after.origins[block] == origin
        and after.first_subset(block) == before.first_subset(block))
  }

  claim after.parting(a, b) == before.parting(a, b)
  decreases max(a, b)

  parent = before.origins[max(a, b)].parent
  if a != b and parent < max(a, b) { pair_agrees(after, before, parent, min(a, b)) }
}
