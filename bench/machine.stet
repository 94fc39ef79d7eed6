// Minimizes a random machine by Hopcroft's algorithm. Each of its million states has one twin.
import random
import refinable { Partition }
import ./timer { Digest, Timer }

const state_count = 1_000_000
const letter_count = 4

// The states that a letter takes to a target are `sources[starts[slot]..starts[slot + 1]]`, where
// slot is `target * letter_count + letter`.
data Machine { accepting: List<Int>, starts: List<u32>, sources: List<u32> }

fn random_machine() -> Machine {
  var rng = random.new(1), states = List.filled_by(state_count, state => state)
  rng.shuffle(edit states)

  // Neighbors in `states` are twins. A letter takes them to the same pair, but to either of it.
  var accepting = List<Int>(), edges = List<(u32, u32)>()
  for twins in states.chunks(2) {
    if rng.below(2) == 0 { accepting.extend(twins) }
    for letter in 0..letter_count {
      pair = rng.below(state_count / 2)
      for source in twins {
        edges.push((u32(states[2 * pair + rng.below(2)] * letter_count + letter), u32(source)))
      }
    }
  }

  edges.sort_by_int(((slot, _)) => Int(slot))
  var starts = List<u32>.filled(state_count * letter_count + 1, 0)
  for (slot, _) in edges { starts[Int(slot) + 1] += 1 }
  for slot in 1..starts.size { starts[slot] += starts[slot - 1] }
  Machine { accepting: accepting.sorted(), starts, sources: edges.map(((_, source)) => source) }
}

fn main() {
  machine = random_machine()
  states = List.filled_by(state_count, state => state)

  rounds = timer.rounds()
  var times = Timer(), digest = Digest(), subset = List<Int>()
  for _ in 0..rounds {
    var groups = Partition<Int, Int>.new(states)
    times.charge("new")

    var waiting = groups.refine(letter_count, machine.accepting)
    while waiting.pop() is some(split) {
      digest.add(Int(split.larger))
      targets = groups.keys_in(split.smaller)
      for letter in 0..letter_count {
        subset.clear()
        for target in targets {
          slot = target * letter_count + letter
          for source in machine.sources[machine.starts[slot]..machine.starts[slot + 1]] {
            subset.push(source)
          }
        }

        waiting.append(groups.refine(letter, subset))
      }
    }

    digest.add(groups.block_count())
    times.charge("minimize")
  }

  times.log(rounds)
  Console.print("{digest.value}")
}
