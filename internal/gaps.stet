// The positions that removed numbers have left vacant in a layout.
//
// Vacant neighbors are joined into one gap, so listing the blocks takes at most one jump between
// any two, however many have ended there.

pub type Gaps {
  ends: Map<u32, u32> = Map(),    // By a gap's first position.
  starts: Map<u32, u32> = Map(),  // By the position just after a gap.
  vacant: ProofOnly<SpecSet<Int>> = proof_only(SpecSet<Int>()),
}
  // A gap has only vacant positions, and can't be made any longer.
  claim every start, end in @ends {
    start < end
      and @starts.get(end) == start
      and not @has(start - 1)
      and not @has(end)
      and every position in start..end { @has(position) }
  }
  claim every end, start in @starts { @ends.get(start) == end }
  // No gap is missing.
  claim every position: u32 {
    if @has(position) and not @has(position - 1) { @ends.has(position) }
  }
  claim every position: u32 {
    if @has(position - 1) and not @has(position) { @starts.has(position) }
  }

pub fn Gaps.new() -> Gaps { Gaps {} }

// Makes a position vacant, and joins it to the gaps on either side.
pub fn Gaps.add(edit self, position: u32) {
  proved require position + 1 < 1 << 32, not @has(position)
  claim every other: Int { @has(other) == (other == position or (old self).has(other)) }

  start = @starts.swap_remove(position) else position
  end = @ends.swap_remove(position + 1) else (position + 1)
  @ends[start] = end
  @starts[end] = start
  @vacant = proof_only(@vacant.with_key(position))
}

// Returns the position just after the gap that starts at this one.
pub fn Gaps.end_of(self, start: u32) -> u32 {
  proved require @has(start), not @has(start - 1)
  claim result > start, not @has(result), every position in start..result { @has(position) }

  @ends[start]
}

// Whether a position is vacant.
pub spec fn Gaps.has(self, position: Int) -> Bool { @vacant.has(position) }
