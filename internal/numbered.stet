// Says how a partition's layout, lineage and shortcut fit together, and proves that each change
// keeps them that way. None of this is compiled.
//
// It knows only numbers and slots, so it doesn't have to be proved again for each type of key and
// label. Its lemmas can also be used partway through a change, before a Partition meets its claims.

import ./early_subsets { EarlySubsets, if_early }
import ./layout { BlockId, Layout, Split }
import ./lineage { Lineage }

pub spec data Numbered { layout: Layout, lineage: Lineage, early: EarlySubsets, slot_count: Size }

spec fn Numbered.size(self) -> Size { @layout.size() }

// The slot of the first subset that included a number, or `lineage.not_yet`.
spec fn Numbered.first_slot(self, number: Size) -> u32 {
  @lineage.first_subset(Int(@layout.block_of(number)))
}

// The slot of the subset that first separated two numbers, if any has.
spec fn Numbered.parting_slot(self, a: Size, b: Size) -> Size? {
  @lineage.parting(Int(@layout.block_of(a)), Int(@layout.block_of(b)))
}

// Only one block has keys that have been in no subset, and it's last.
pub spec fn Numbered.untouched_is_last(self) -> Bool {
  (every number in 0..@size() { @lineage.may_have_keys(Int(@layout.block_of(number))) })
    and (@lineage.untouched is none or @lineage.untouched == @layout.last_block())
}

// The shortcut gives the lineage's answer whenever that's an early subset, and otherwise none.
pub spec fn Numbered.shortcut_agrees(self) -> Bool {
  (every number in 0..@size() {
    @early.first_subset(number) == if_early(Size(@first_slot(number)))
  })
    and every a in 0..@size() {
      every b in 0..@size() { @early.separator(a, b) == if_early(@parting_slot(a, b)) }
    }
}

// Refining.

// The subset's slot parts the numbers that it was the first to tell apart, and is the first slot of
// those that it was the first to include.
pub spec fn Numbered.records_slot(self, before: Numbered, numbers: [u32]) -> Bool {
  slot = before.slot_count
  (every a in 0..@size() {
    every b in 0..@size() {
      earlier = before.parting_slot(a, b)
      is_first = earlier is none and numbers.has(u32(a)) != numbers.has(u32(b))
      @parting_slot(a, b) == if is_first { some(slot) } else { earlier }
    }
  })
    and every a in 0..@size() {
      earlier = before.first_slot(a)
      is_first = earlier == lineage.not_yet and numbers.has(u32(a))
      @first_slot(a) == if is_first { slot } else { earlier }
    }
}

// The lineage and the shortcut record a subset in the same way, so they still agree.
pub proof fn slot_is_recorded(
  after: Numbered,
  before: Numbered,
  numbers: [u32],
  splits: [Split],
  covers_last: Bool,
) {
  spec slot = u32(before.slot_count)
  spec covers_untouched = covers_last and before.lineage.untouched is not none

  require after.size() == before.size() == before.early.size() == after.early.size()
  require before.slot_count <= before.lineage.id_count() == before.layout.id_count()
  require after.lineage.id_count() == after.layout.id_count()
  require before.lineage.has_subsets_below(slot)
  require before.untouched_is_last(), before.shortcut_agrees()
  require after.layout.is_refinement(before.layout, numbers)
  require after.layout.is_reported_by(splits, before.layout, numbers)
  require after.layout.keeps_last_block(before.layout, numbers, splits, covers_last)
  require if covers_untouched or splits.size > 0 {
    after.lineage.records_untouched(before.lineage, splits, covers_untouched)
      and after.lineage.records_first_subsets(before.lineage, splits, slot)
      and after.lineage.records_partings(before.lineage, splits, slot)
      and after.early.records(before.early, numbers, slot)
  } else {
    identical(after.lineage, before.lineage) and identical(after.early, before.early)
  }

  claim after.records_slot(before, numbers), after.untouched_is_last(), after.shortcut_agrees()

  // What the subset left of the untouched block is the last block.
  prove every a in 0..after.size() {
    if before.layout.block_of(a) == before.lineage.untouched {
      numbers.has(u32(a))
        == (covers_untouched or after.layout.block_of(a) != after.layout.last_block())
    }
  }

  // Undoing the splits takes each number back to the block that it was in.
  prove every a in 0..after.size() {
    lineage.whole_block(Int(after.layout.block_of(a)), before.layout.id_count(), splits)
      == Int(before.layout.block_of(a))
  }

  // Only the numbers of the untouched block had no first subset.
  prove every a in 0..after.size() {
    was = before.layout.block_of(a)
    before.lineage.may_have_keys(Int(was))
      and (before.first_slot(a) == lineage.not_yet) == (was == before.lineage.untouched)
  }

  // Those that have left it are just the ones in this subset.
  prove every a in 0..after.size() {
    if before.layout.block_of(a) == before.lineage.untouched {
      numbers.has(u32(a)) == (after.layout.block_of(a) != after.lineage.untouched)
    }
  }

  prove after.records_slot(before, numbers)
}

// Adding and removing.

// New numbers have been in no subset, by either the lineage or the shortcut, so those still agree.
pub proof fn numbers_are_added(after: Numbered, before: Numbered, block: BlockId) {
  require before.early.size() == before.size() < after.size() == after.early.size()
  require before.lineage.id_count() == before.layout.id_count()
  require after.lineage.id_count() == after.layout.id_count()
  require before.shortcut_agrees(), after.early.has_grown_from(before.early)
  require after.lineage.answers_as(before.lineage), after.lineage.untouched == block
  require every a in 0..after.size() {
    after.layout.block_of(a) == if a < before.size() { before.layout.block_of(a) } else { block }
  }

  claim after.shortcut_agrees()

  // Nothing changes for two older numbers.
  prove every a in 0..before.size() {
    every b in 0..before.size() {
      after.early.separator(a, b) == before.early.separator(a, b)
        and after.parting_slot(a, b) == before.parting_slot(a, b)
    }
  }

  // Both say that a new number parted from any other at that one's first subset.
  lineage.untouched_parts(after.lineage)
  prove every b in 0..after.size() {
    after.early.first_subset(b) == if_early(Size(after.first_slot(b)))
  }

  prove every a in before.size()..after.size() {
    every b in 0..after.size() {
      after.early.separator(a, b) == after.early.first_subset(b)
        and after.early.separator(b, a) == after.early.first_subset(b)
    }
  }

  prove every a in before.size()..after.size() {
    every b in 0..after.size() {
      if_early(after.parting_slot(a, b)) == if_early(Size(after.first_slot(b)))
        and after.parting_slot(b, a) == after.parting_slot(a, b)
    }
  }
}

// The layout and the shortcut both give a removed number to the highest, so they still agree.
pub proof fn number_is_removed(after: Numbered, before: Numbered, number: Size) {
  require number <= after.size() == after.early.size()
  require after.size() + 1 == before.size() == before.early.size()
  require before.lineage.id_count() == before.layout.id_count()
  require before.shortcut_agrees(), after.lineage.answers_as(before.lineage)
  require after.early.is_removal(before.early, number)
  require every other in 0..after.size() {
    after.layout.block_of(other)
      == before.layout.block_of(if other == number { after.size() } else { other })
  }

  claim after.shortcut_agrees()

  prove every other in 0..after.size() {
    was = if other == number { after.size() } else { other }
    after.early.first_subset(other) == before.early.first_subset(was)
      and after.first_slot(other) == before.first_slot(was)
  }

  prove every a in 0..after.size() {
    every b in 0..after.size() {
      a_was = if a == number { after.size() } else { a }
      b_was = if b == number { after.size() } else { b }
      after.early.separator(a, b) == before.early.separator(a_was, b_was)
        and after.parting_slot(a, b) == before.parting_slot(a_was, b_was)
    }
  }
}
