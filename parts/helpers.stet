// The private code behind the calls in refinable.stet.

part of refinable

// Finding keys.

fn Partition.number_of(self, key: read K, index: Size) -> u32 fails UnknownKey {
  u32(@keys.position(key) else fail UnknownKey { index })
}

// No key has this number, since there are fewer than 2^32 of them.
const unknown = u32.max_value()

inline fn Partition.number_or_unknown(self, key: read K) -> u32 {
  u32(@keys.position(key) else return unknown)
}

// Writes the number of each key in a subset. These lookups are most of a refinement's work.
inline fn Partition.find_numbers(self, subset: [K], edit numbers: [u32]) fails UnknownKey {
  proved require numbers.size == subset.size
  claim fails == subset.any(key => not @keys.has(key))
  claim if fails UnknownKey { index } { subset.find_where(key => not @keys.has(key)) == index }
  claim if succeeds {
    every index, key in subset { @keys.position(key) == Int(numbers[index]) }
  }

  // A parallel loop costs about a microsecond. That pays sooner if the keys don't fit in the cache.
  parallel_size = if @keys.size >= 1 << 18 { 128 } else { 512 }
  if subset.size < parallel_size {
    for index, key in subset {
      numbers[index] = @number_of(key, index)
      @layout.prefetch_place(numbers[index])
    }
  } else {
    numbers.parallel_chunks(min(subset.size / 16, 1024), (start, edit chunk) => {
      invariant every index, number in numbers {
        index >= start or number == @number_or_unknown(subset[index])
      }

      for at in 0..chunk.size {
        invariant every index in 0..at { chunk[index] == @number_or_unknown(subset[start + index]) }

        chunk[at] = @number_or_unknown(subset[start + at])
      }
    })

    if numbers.find(unknown) is some(index) { fail UnknownKey { index } }
  }
}

// Adding, removing and renaming them.

// The limit is a parameter so that a test can reach it.
inline fn Partition.add_within(edit self, keys: [K], limit: u32) -> Addition fails TooManyKeys {
  arrivals = @absent(keys)
  if arrivals.is_empty() {
    return Addition { new_keys: 0, block: none, is_new_block: false }
  }

  if arrivals.size > limit - @layout.position_count() { fail TooManyKeys {} }
  @admit(arrivals)
}

// Returns the listed keys that aren't present, once each.
fn Partition.absent(self, keys: [K]) -> List<K> {
  claim has_no_repeats(result)
  claim every key: K { result.has(key) == (keys.has(key) and not @keys.has(key)) }
  claim result.size == @absent_count(keys) by { absent_keys_are_counted(self, keys, result) }

  var found = Set<K>()
  for at, key in keys {
    invariant every other: K {
      found.has(other) == (keys[..at].has(other) and not @keys.has(other))
    }

    if not @keys.has(key) { found.add(key) }
  }

  prove has_no_repeats(found.keys())
  found.into_list()
}

// Puts some new keys in the untouched block, and makes that block if there's none.
fn Partition.admit(edit self, take arrivals: List<K>) -> Addition {
  proved require 0 < arrivals.size <= max_keys_ever - @keys_ever()
  proved require has_no_repeats(arrivals), every key in arrivals { not @keys.has(key) }

  spec before = old self
  spec arrived = old arrivals

  claim @keeps_others(before), @never_reuses_ids(before)
  claim @is_addition(result, before, arrived), result.new_keys == arrived.size
  claim result.block is some(block) and @has_block(block)

  new_keys = arrivals.size
  for at, key in take arrivals {
    invariant @keys.size == before.keys.size + at
    invariant every other: K {
      @keys.position(other)
        == if arrived[..at].find(other) is some(index) {
          some(before.keys.size + index)
        } else {
          before.keys.position(other)
        }
    }

    @keys.put(key, prefetch_target())
  }

  proof maps_are_numberings(@keys)
  @early.grow(new_keys)
  block = @layout.grow(new_keys, @lineage.untouched)
  is_new_block = @lineage.untouched is none
  if is_new_block { @lineage.start_untouched() }

  proof numbers_are_added(@numbered(), before.numbered(), block)
  prove @numbers_new_keys_last(before)
  proof others_are_kept(self, before)
  proof untouched_keys(before)
  proof untouched_keys(self)
  Addition { new_keys, block, is_new_block }
}

// Removes a key, unless it has gone already. The last key in the Map takes its number.
fn Partition.remove_one(edit self, key: read K) {
  spec before = old self

  claim @is_removal(before, [key]), @keeps_others(before), @never_reuses_ids(before)
  claim every block: BlockId {
    if before.has_block(block) and not @has_block(block) { before.block_of(key) == block }
  }

  number = @keys.position(key) else return
  block = @layout.block_of(number)
  @removals = allow_removals()
  @keys.swap_remove(key)
  proof maps_are_numberings(@keys)
  @layout.swap_remove(number)
  @early.swap_remove(number)
  if @layout.members(block).is_empty() { @lineage.end(block) }

  proof number_is_removed(@numbered(), before.numbered(), number)
  prove @renumbers_last_key(before, number), @keeps_blocks(before)
  proof others_are_kept(self, before)
}

// Gives an entry an unused name, and leaves every entry with its number. The Map never holds more
// than `limit` of them, which is a parameter so that a test can reach it.
fn rename_entry<K: Key + Copy + Owned>(
  edit keys: Map<K, PrefetchTarget>,
  key: read K,
  take new_name: K,
  limit: u32,
) {
  proved require keys.has(key)

  // If this condition were a `require`, no call could meet it for a type that has only one key.
  claim if not (old keys).has(old new_name) {
    keys.size == old keys.size and every other: K {
      was = exchanged(other, key, old new_name).name
      keys.position(other) == (old keys).position(was)
    }
  }

  proof maps_are_numberings(keys)
  if keys.size < limit {
    // The new entry goes last, and the removal gives it the old one's number.
    keys.put(new_name, prefetch_target())
    keys.swap_remove(key)
    return
  }

  // A full Map has no room for both names, so its last entry steps out meanwhile.
  last = copy keys.key_at(keys.size - 1)
  keys.swap_remove(last)
  keys.put(new_name, prefetch_target())
  if last != key {
    keys.swap_remove(key)
    keys.put(last, prefetch_target())
  }
}
