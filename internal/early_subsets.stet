// Remembers which keys were in each of the first few subsets whose labels are kept.
//
// Those subsets cut the largest blocks, so they usually separate most pairs of keys. For such a
// pair, this names the separator in two reads, where the lineage takes a cache miss for each level.

pub const capacity = 32

// By number. Bit i says whether the number was in the subset whose slot is i.
pub type EarlySubsets { memberships: List<u32> }

pub fn EarlySubsets.new(size: Size) -> EarlySubsets {
  EarlySubsets { memberships: List.filled(size, 0) }
}

// Adds the next few numbers, which have been in no subset.
pub fn EarlySubsets.grow(edit self, count: Size) { @memberships.grow_by(count, 0) }

// Removes a number, and then gives it to what was the highest.
pub fn EarlySubsets.swap_remove(edit self, number: Size) {
  proved require number < @size()

  @memberships.swap_remove(number)
}

// Adds a subset. Each has to have a higher slot than the last.
pub fn EarlySubsets.record(edit self, numbers: [u32], subset: u32) {
  proved require @has_subsets_below(subset), every number in numbers { number < @size() }
  claim @size() == old @size(), @has_subsets_below(Int(subset) + 1)
  claim @records(old self, numbers, subset)

  if subset >= capacity { return }
  bit = u32(1) << subset
  for at, number in numbers {
    invariant every other, bits in old @memberships {
      @memberships[other] == if numbers[..at].has(other) { bits | bit } else { bits }
    }

    @memberships[number] |= bit
  }

  prove every a, bits_a in old @memberships {
    every b, bits_b in old @memberships {
      earlier = lowest_difference(bits_a, bits_b)
      lowest_difference(@memberships[a], @memberships[b])
        == if earlier is none and numbers.has(a) != numbers.has(b) {
          some(Size(subset))
        } else {
          earlier
        }
    }
  } by {
    add_bit(bits_a, bits_b, numbers.has(a), numbers.has(b), subset)
  }

  prove every a, bits in old @memberships {
    earlier = lowest_difference(bits, 0)
    lowest_difference(@memberships[a], 0)
      == if earlier is none and numbers.has(a) { some(Size(subset)) } else { earlier }
  }
}

// Returns the first of these subsets that had one of two numbers and not the other, if any did.
pub fn EarlySubsets.separator(self, a: Size, b: Size) -> Size? {
  proved require a < @size(), b < @size()

  lowest_difference(@memberships[a], @memberships[b])
}

fn lowest_difference(a: u32, b: u32) -> Size? {
  if a == b { none } else { (a ^ b).trailing_zeros() }
}

// The claims above are written in terms of these definitions, which are never compiled.

pub spec fn EarlySubsets.size(self) -> Int { @memberships.size }

// The first of these subsets that had a number, if any did.
pub spec fn EarlySubsets.first_subset(self, number: Int) -> Size? {
  lowest_difference(@memberships[number], 0)
}

// If a subset is early, it now separates the numbers that it was the first to tell apart, and is
// the first subset of those that it was the first to include.
pub spec fn EarlySubsets.records(self, before: EarlySubsets, numbers: [u32], subset: u32) -> Bool {
  (every a in 0..@size() {
    every b in 0..@size() {
      earlier = before.separator(a, b)
      is_first = earlier is none and subset < capacity and numbers.has(a) != numbers.has(b)
      @separator(a, b) == if is_first { some(Size(subset)) } else { earlier }
    }
  })
    and every a in 0..@size() {
      earlier = before.first_subset(a)
      is_first = earlier is none and subset < capacity and numbers.has(a)
      @first_subset(a) == if is_first { some(Size(subset)) } else { earlier }
    }
}

// The older numbers are as they were, and the new ones have been in no subset.
pub spec fn EarlySubsets.has_grown_from(self, before: EarlySubsets) -> Bool {
  every number, bits in @memberships {
    bits == if number < before.size() { before.memberships[number] } else { 0 }
  }
}

// A removed number now stands for what was the highest, and the others are as they were.
pub spec fn EarlySubsets.is_removal(self, before: EarlySubsets, number: Size) -> Bool {
  every other, bits in @memberships {
    bits == before.memberships[if other == number { @size() } else { other }]
  }
}

// A subset's slot if it's one of these, and otherwise none.
pub spec fn if_early(slot: Size?) -> Size? {
  if slot is some(subset) and subset < capacity { slot } else { none }
}

pub spec fn EarlySubsets.has_subsets_below(self, limit: Int) -> Bool {
  limit >= capacity or limit >= 0 and every bits in @memberships { bits >> limit == 0 }
}

// A bit that's above all the others only matters if they were the same.
proof fn add_bit(a: u32, b: u32, is_in_a: Bool, is_in_b: Bool, subset: Size) {
  require subset < capacity, a >> subset == 0, b >> subset == 0

  spec bit = u32(1) << subset
  claim lowest_difference(if is_in_a { a | bit } else { a }, if is_in_b { b | bit } else { b })
    == if a == b and is_in_a != is_in_b { some(Size(subset)) } else { lowest_difference(a, b) }

  prove (a | bit) != b, a != (b | bit), ((a | bit) == (b | bit)) == (a == b) by bits
  prove ((a | bit) ^ b) == ((a ^ b) | bit), (a ^ (b | bit)) == ((a ^ b) | bit) by bits
  prove ((a | bit) ^ (b | bit)) == (a ^ b) by bits
  prove ((a ^ b) | bit).trailing_zeros()
    == if a == b { subset } else { (a ^ b).trailing_zeros() } by bits
}
