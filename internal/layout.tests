type Number = Int where 0 <= it < 16

test "other numbers are only moved to make way at a boundary" (subsets: List<List<Number>>) {
  var layout = Layout(16)
  for numbers in subsets {
    subset = numbers.map(number => u32(number))
    before = copy layout
    var scratch = List.filled(subset.size, u32(0))
    _ = layout.refine(subset, edit scratch)
    for number, place in before.places {
      if subset.has(u32(number)) { continue }

      // Even if its block has a new identifier, nothing that's stored for this number says so.
      expect layout.places[number].run == place.run
      given = Set.of(subset).count(other => before.places[other].run == place.run)
      if place.position >= before.runs[place.run].start + given {
        expect layout.places[number] == place
      }
    }
  }
}
