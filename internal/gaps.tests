type Position = u32 where it < 12

test "vacant neighbors make one gap, in whatever order they were left" (positions: List<Position>) {
  var gaps = Gaps(), vacant = Set<u32>()
  for position in positions {
    if vacant.add(position) { gaps.add(position) }
  }

  starts = vacant.keys().filter(position => position == 0 or not vacant.has(position - 1))
  expect gaps.ends.size == starts.size and gaps.starts.size == starts.size
  for start in starts {
    var end = start
    while vacant.has(end) { end += 1 }
    expect gaps.end_of(start) == end
  }
}
