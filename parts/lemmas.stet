// The proofs of the calls' claims. None of this is compiled, and no caller has to read it.

part of refinable

// Refining.

// A key is in the subset exactly when its number is in the list.
spec fn Partition.are_numbers_of(self, numbers: [u32], subset: [K]) -> Bool {
  every key, _ in @keys {
    @keys.position(key) is some(number) and numbers.has(u32(number)) == subset.has(key)
  }
}

// What the layout says of numbers holds of their keys.
proof fn keys_are_refined<K: Key + Copy + Owned, Label: Owned>(
  after: Partition<K, Label>,
  before: Partition<K, Label>,
  subset: [K],
  numbers: [u32],
  splits: [Split],
) {
  require identical(after.keys, before.keys), after.are_numbers_of(numbers, subset)
  require after.layout.is_refinement(before.layout, numbers)
  require after.layout.is_reported_by(splits, before.layout, numbers)
  require after.layout.has_same_gaps(before.layout),
    after.layout.has_same_ended_blocks(before.layout)
  claim after.is_refinement(before, subset), after.is_reported_by(splits, before, subset)

  prove every a, _ in after.keys {
    every b, _ in after.keys {
      if after.keys.position(a) is some(first) and after.keys.position(b) is some(second) {
        (after.layout.block_of(first) == after.layout.block_of(second))
          == (before.layout.block_of(first) == before.layout.block_of(second)
            and subset.has(a) == subset.has(b))
      }
    }
  }

  prove every a, _ in after.keys {
    every b, _ in after.keys {
      if after.keys.position(a) is some(first) and after.keys.position(b) is some(second) {
        (after.layout.rank(after.layout.block_of(first))
            < after.layout.rank(after.layout.block_of(second)))
          == if before.layout.block_of(first) == before.layout.block_of(second) {
            subset.has(a) and not subset.has(b)
          } else {
            before.layout.rank(before.layout.block_of(first))
              < before.layout.rank(before.layout.block_of(second))
          }
      }
    }
  }
}

// What the lineage says of a subset's slot holds of its label.
proof fn subset_is_recorded<K: Key + Copy + Owned, Label: Owned>(
  after: Partition<K, Label>,
  before: Partition<K, Label>,
  subset: [K],
  numbers: [u32],
  label: Label,
) {
  spec slot = before.labels.size

  require identical(after.keys, before.keys)
  require identical(after.labels, before.labels) or identical(after.labels, before.labels + [label])
  require after.are_numbers_of(numbers, subset)
  require after.numbered().records_slot(before.numbered(), numbers)

  claim after.records_subset(before, subset, label)

  prove after.labels.size == slot or identical(label_at(after.labels, slot), some(label))
  prove every at in 0..slot {
    identical(label_at(after.labels, at), label_at(before.labels, at))
  }

  prove every a, _ in after.keys {
    every b, _ in after.keys {
      if before.block_of(a) != before.block_of(b) {
        identical(after.parting_label(a, b), before.parting_label(a, b))
      } else if subset.has(a) != subset.has(b) {
        identical(after.parting_label(a, b), some(label))
      }
    }
  }
}

// Adding and removing.

// A list that has each absent key once has `absent_count` items.
proof fn absent_keys_are_counted<K: Key + Copy + Owned, Label: Owned>(
  partition: Partition<K, Label>,
  keys: [K],
  absent: [K],
) {
  require has_no_repeats(absent)
  require every key: K {
    absent.has(key) == (keys.has(key) and not partition.keys.has(key))
  }

  claim absent.size == partition.absent_count(keys)

  spec counted = SpecSet.of(keys.filter(key => partition.block_of(key) is none)).keys()
  prove every key in counted { keys.has(key) and not partition.keys.has(key) }
  prove every key in keys { absent.has(key) == not partition.keys.has(key) }
  prove has_no_repeats(counted)
  same_keys_are_as_many(absent, counted)
}

// Each new key has a higher number than all of the older ones.
spec fn Partition.numbers_new_keys_last(self, before: Partition<K, Label>) -> Bool {
  every key, _ in @keys {
    if not before.keys.has(key) {
      @keys.position(key) is some(number) and number >= before.keys.size
    }
  }
}

// The last key has taken a removed one's number, and the others have kept theirs.
spec fn Partition.renumbers_last_key(self, before: Partition<K, Label>, number: Size) -> Bool {
  every key, _ in @keys {
    @keys.position(key) is some(now)
      and before.keys.position(key) == if now == number { @keys.size } else { now }
  }
}

// Each key is in the block that it was in, whatever its number is now.
spec fn Partition.keeps_blocks(self, before: Partition<K, Label>) -> Bool {
  every key, _ in @keys {
    @keys.position(key) is some(now)
      and before.keys.position(key) is some(was)
      and @layout.block_of(now) == before.layout.block_of(was)
  }
}

// The keys that have been in no subset are those of the untouched block. It's last, and any other
// key was separated from them by its first subset.
proof fn untouched_keys<K: Key + Copy + Owned, Label: Owned>(partition: Partition<K, Label>) {
  spec untouched = partition.lineage.untouched

  claim every key, _ in partition.keys {
    (partition.first_subset(key) is none) == (partition.block_of(key) == untouched)
  }

  claim untouched is none or any key, _ in partition.keys { partition.block_of(key) == untouched }
  claim every key, _ in partition.keys {
    every other, _ in partition.keys {
      if partition.block_of(key) == untouched {
        identical(partition.separator(key, other), partition.first_subset(other))
          and identical(partition.separator(other, key), partition.first_subset(other))
          and (partition.block_of(other) == untouched
            or partition.comes_before(partition.block_of(other), untouched))
      }
    }
  }

  lineage.untouched_parts(partition.lineage)
  prove every key, _ in partition.keys {
    every other, _ in partition.keys {
      if partition.block_of(key) == untouched {
        identical(partition.parting_label(key, other), partition.first_subset(other))
          and identical(partition.parting_label(other, key), partition.first_subset(other))
      }
    }
  }

  if partition.layout.last_number() is some(last) {
    prove partition.keys.position(partition.keys.key_at(last)) == last
  }
}

// Keys that keep their blocks keep their separators too, if the lineage has only been added to.
proof fn others_are_kept<K: Key + Copy + Owned, Label: Owned>(
  after: Partition<K, Label>,
  before: Partition<K, Label>,
) {
  require identical(after.labels, before.labels), after.lineage.answers_as(before.lineage)
  require every a: K {
    if after.keys.position(a) is some(now) and before.keys.position(a) is some(was) {
      after.layout.block_of(now) == before.layout.block_of(was)
    }
  }

  require every a: K {
    every b: K {
      if after.keys.position(a) is some(a_now)
          and after.keys.position(b) is some(b_now)
          and before.keys.has(a)
          and before.keys.has(b) {
        first = after.layout.block_of(a_now)
        second = after.layout.block_of(b_now)
        (after.layout.rank(first) < after.layout.rank(second))
          == (before.layout.rank(first) < before.layout.rank(second))
      }
    }
  }

  claim after.keeps_others(before)

  prove every a: K {
    every b: K {
      if after.keys.has(a) and after.keys.has(b) and before.keys.has(a) and before.keys.has(b) {
        identical(after.parting_label(a, b), before.parting_label(a, b))
      }
    }
  }
}

// Renaming.

// Two names that exchange their numbers exchange all of their answers.
proof fn names_are_exchanged<K: Key + Copy + Owned, Label: Owned>(
  after: Partition<K, Label>,
  before: Partition<K, Label>,
  key: K,
  new_name: K,
) {
  require identical(after.layout, before.layout), identical(after.lineage, before.lineage)
  require identical(after.labels, before.labels)
  require every name: K {
    was = exchanged(name, key, new_name).name
    after.keys.position(name) == before.keys.position(was)
  }

  claim after.is_renaming(before, key, new_name)

  prove every a, _ in after.keys {
    every b, _ in after.keys {
      a_was = exchanged(a, key, new_name).name
      b_was = exchanged(b, key, new_name).name
      identical(after.parting_label(a, b), before.parting_label(a_was, b_was))
    }
  }
}

// Counting.

proof fn same_keys_are_as_many<K: Key + Copy + Owned>(left: [K], right: [K]) {
  require has_no_repeats(left), has_no_repeats(right)
  require (every key in left { right.has(key) }), every key in right { left.has(key) }
  claim left.size == right.size

  pigeonhole_in_range(left, key => right.find(key) else 0, 0, right.size)
  pigeonhole_in_range(right, key => left.find(key) else 0, 0, left.size)
}
