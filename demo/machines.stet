// Groups the states of a machine that behave identically, by Hopcroft's algorithm, and finds an
// input that tells two of the others apart.
import refinable { Partition }

// A state of a machine that reads bits. `next` has the state that each bit leads to.
data State { accepts: Bool, next: [Int; 2] }

// Why some states differ from the rest: they accept, or this bit leads them somewhere different.
type Evidence = accepts | bit(Int)

fn group_states(states: [State]) -> Partition<Int, Evidence> {
  numbers = List.filled_by(states.size, number => number)
  var sources = List.filled(states.size, [List<Int>(), List<Int>()])
  for number, state in states {
    for bit, target in state.next { sources[target][bit].push(number) }
  }

  // Only the smaller part of each split has to be looked at, which is what makes this O(n log n).
  // If the whole block was still waiting, its identifier now stands for the larger part.
  var groups = Partition<Int, Evidence>.new(numbers)
  var waiting = groups.refine(:accepts, numbers.filter(number => states[number].accepts))
  while waiting.pop() is some(split) {
    targets = groups.keys_in(split.smaller)
    for bit in 0..2 {
      waiting.append(groups.refine(:bit(bit), targets.flat_map(target => sources[target][bit])))
    }
  }

  groups
}

// Returns bits that are accepted from just one of two states, or none if they behave identically.
// Each bit leads to a pair of states that were separated earlier, so this comes to an end.
fn telling_input(states: [State], groups: Partition<Int, Evidence>, a: Int, b: Int) -> List<Int>? {
  var bits = List<Int>(), left = a, right = b
  loop {
    :bit(bit) = try groups.separator(left, right) else return bits
    bits.push(bit)
    (left, right) = (states[left].next[bit], states[right].next[bit])
  }
}

fn main() {
  // It accepts the multiples of 6, in binary. A state is the remainder so far.
  states = List.filled_by(6, n => State { accepts: n == 0, next: [2 * n % 6, (2 * n + 1) % 6] })
  groups = group_states(states)
  Console.print("the same: {groups.blocks().map(block => groups.keys_in(block).sorted())}")
  if telling_input(states, groups, 1, 2) is some(bits) {
    Console.print("states 1 and 2 differ on {bits}")
  }
}
