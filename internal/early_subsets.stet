// Remembers which keys were in each of the first few subsets that split something.
//
// Those subsets cut the largest blocks, so they usually separate most pairs of keys. For such a
// pair, this names the separator in two reads, where the lineage takes a cache miss for each level.

pub const capacity = 32

// By number. Bit i says whether the number was in subset i.
pub type EarlySubsets { memberships: List<u32> }

pub fn EarlySubsets.new(size: Size) -> EarlySubsets {
  EarlySubsets { memberships: List.filled(size, 0) }
}

pub fn EarlySubsets.record(edit self, numbers: [u32], subset: Size) {
  if subset >= capacity { return }
  for number in numbers { @memberships[number] |= u32(1) << subset }
}

// Returns the first of these subsets that had one of two numbers and not the other, if any did.
pub fn EarlySubsets.separator(self, a: Size, b: Size) -> Size? {
  difference = @memberships[a] ^ @memberships[b]
  if difference == 0 { none } else { difference.trailing_zeros() }
}
