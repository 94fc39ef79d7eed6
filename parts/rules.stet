// The terms that the calls' claims are written in. None of this is compiled. An importer's own
// claims can use the public ones.

part of refinable

// What holds of a partition at one moment.

// Whether a block has been made and hasn't ended.
pub spec fn Partition.has_block(self, block: BlockId) -> Bool { @layout.has_block(block) }

// Whether one block is listed before another.
pub spec fn Partition.comes_before(self, a: BlockId?, b: BlockId?) -> Bool {
  a is some(first)
    and b is some(second)
    and Int(max(first, second)) < @id_count()
    and @layout.rank(first) < @layout.rank(second)
}

// How many keys have ever been added, with the first ones and each return of one that was removed.
pub spec fn Partition.keys_ever(self) -> Int { @layout.numbers_ever() }

// How many different keys in a list aren't present.
pub spec fn Partition.absent_count(self, keys: [K]) -> Int {
  SpecSet.of(keys.filter(key => @block_of(key) is none)).size()
}

// The label of the first subset that has included a key since it last arrived, if any has.
pub spec fn Partition.first_subset(self, key: K) -> Label? {
  label_at(@labels, @lineage.first_subset(Int(try @block_of(key))))
}

// The label of the subset at which two keys' blocks parted, if they have.
spec fn Partition.parting_label(self, a: K, b: K) -> Label? {
  label_at(@labels, try @lineage.parting(Int(try @block_of(a)), Int(try @block_of(b))))
}

// The partition without its keys and labels.
spec fn Partition.numbered(self) -> Numbered {
  Numbered { layout: @layout, lineage: @lineage, early: @early, slot_count: @labels.size }
}

// What a refinement does.

// Two keys share a block if they did before and the subset has both or neither. Keys that were
// apart stay in the same order, and otherwise the one that's in the subset goes first.
pub spec fn Partition.is_refinement(self, before: Partition<K, Label>, subset: [K]) -> Bool {
  every a, _ in @keys {
    every b, _ in @keys {
      were_together = before.block_of(a) == before.block_of(b)
      (@block_of(a) == @block_of(b)) == (were_together and subset.has(a) == subset.has(b))
        and @comes_before(@block_of(a), @block_of(b))
          == if were_together {
            subset.has(a) and not subset.has(b)
          } else {
            before.comes_before(before.block_of(a), before.block_of(b))
          }
    }
  }
}

// Each split made the next new block, of the keys on its smaller side. No other key changed blocks.
pub spec fn Partition.is_reported_by(
  self,
  splits: [Split],
  before: Partition<K, Label>,
  subset: [K],
) -> Bool {
  @block_count() == before.block_count() + splits.size
    and @id_count() == before.id_count() + splits.size
    and (every index, split in splits {
      Int(split.smaller) == before.id_count() + index
        and Int(split.larger) < before.id_count()
        and 0 < @size_of(split.smaller)
        and @size_of(split.smaller) <= @size_of(split.larger)
        and if @size_of(split.smaller) == @size_of(split.larger) { split.smaller_side == :inside }
    })
    and (every split in splits {
      every key, _ in @keys {
        if before.block_of(key) == split.larger { @block_of(key) == split.part(subset.has(key)) }
      }
    })
    and every key, _ in @keys {
      @block_of(key) == before.block_of(key) or any split in splits {
        before.block_of(key) == split.larger and @block_of(key) == split.smaller
      }
    }
}

// A subset's label is now the separator of the keys that it was the first to tell apart, and the
// first subset of those that it was the first to include. The earlier answers stay as they were.
pub spec fn Partition.records_subset(
  self,
  before: Partition<K, Label>,
  subset: [K],
  label: Label,
) -> Bool {
  (every a, _ in @keys {
    every b, _ in @keys {
      if before.block_of(a) != before.block_of(b) {
        identical(@separator(a, b), before.separator(a, b))
      } else if subset.has(a) != subset.has(b) {
        identical(@separator(a, b), some(label))
      }
    }
  })
    and every key, _ in @keys {
      is_first = before.first_subset(key) is none and subset.has(key)
      identical(@first_subset(key), if is_first { some(label) } else { before.first_subset(key) })
    }
}

// What adding, removing and renaming do.

// The listed keys are present. Those that are new have been in no subset, and are in the block
// that's reported. It's last, and is only new if every older key has been in a subset.
pub spec fn Partition.is_addition(
  self,
  report: Addition,
  before: Partition<K, Label>,
  keys: [K],
) -> Bool {
  (every key: K { @keys.has(key) == (before.keys.has(key) or keys.has(key)) })
    and @key_count() == before.key_count() + report.new_keys
    and @keys_ever() == before.keys_ever() + report.new_keys
    and @id_count() == before.id_count() + Int(report.is_new_block)
    and @block_count() == before.block_count() + Int(report.is_new_block)
    and (report.block is none) == (report.new_keys == 0)
    and report.is_new_block
      == (report.new_keys > 0
        and every key, _ in before.keys { before.first_subset(key) is not none })
    and report.is_new_block == (report.block == BlockId(before.id_count()))
    and every key, _ in @keys {
      if not before.keys.has(key) {
        @block_of(key) == report.block and @first_subset(key) is none and every other, _ in @keys {
          identical(@separator(key, other), @first_subset(other))
            and identical(@separator(other, key), @first_subset(other))
            and (@block_of(other) == report.block or @comes_before(@block_of(other), report.block))
        }
      }
    }
}

// The listed keys are gone, and no others are.
pub spec fn Partition.is_removal(self, before: Partition<K, Label>, keys: [K]) -> Bool {
  @id_count() == before.id_count() and @keys_ever() == before.keys_ever() and every key: K {
    @keys.has(key) == (before.keys.has(key) and not keys.has(key))
  }
}

// The two names have changed places, so the new one has the key's block and past, and the old one
// is as unknown as the new one was. Every other key's answers are as they were.
pub spec fn Partition.is_renaming(self, before: Partition<K, Label>, key: K, new_name: K) -> Bool {
  (every a: K {
    was = exchanged(a, key, new_name).name
    @block_of(a) == before.block_of(was) and identical(@first_subset(a), before.first_subset(was))
  })
    and every a, _ in @keys {
      every b, _ in @keys {
        a_was = exchanged(a, key, new_name).name
        b_was = exchanged(b, key, new_name).name
        identical(@separator(a, b), before.separator(a_was, b_was))
      }
    }
}

// What a name becomes when two names change places.
spec fn exchanged<K: Key + Copy + Owned>(name: K, first: K, second: K) -> Named<K> {
  if name == first { return Named { name: second } }
  if name == second { return Named { name: first } }
  Named { name }
}

// What the calls leave alone.

// The keys that were present and still are have the same identifiers, order and separators.
pub spec fn Partition.keeps_others(self, before: Partition<K, Label>) -> Bool {
  every a: K {
    if @keys.has(a) and before.keys.has(a) {
      @block_of(a) == before.block_of(a)
        and identical(@first_subset(a), before.first_subset(a))
        and every b: K {
          if @keys.has(b) and before.keys.has(b) {
            identical(@separator(a, b), before.separator(a, b))
              and @comes_before(@block_of(a), @block_of(b))
                == before.comes_before(before.block_of(a), before.block_of(b))
          }
        }
    }
  }
}

// A block that has ended stays that way.
pub spec fn Partition.never_reuses_ids(self, before: Partition<K, Label>) -> Bool {
  @id_count() >= before.id_count() and every block: BlockId {
    if @has_block(block) and Int(block) < before.id_count() { before.has_block(block) }
  }
}
