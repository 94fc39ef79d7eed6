// Times the same calls among a few keys and among 256 times as many. A call that visited every key,
// or all of a large block, would be about that much slower, whatever the machine's speed.
import refinable { BlockId, Partition, UnknownKey }
import ./shared/jobs { TooSlow, time }

const few = 1 << 12
const many = 1 << 20

// This leaves room for cache misses, which are likelier among many keys.
const max_slowdown = 8

// Other work on the machine only makes a round slower, so the best times are compared.
const min_rounds = 3
const max_rounds = 20

type Groups = Partition<Text, Int>

fn compare(name: Str, small: Groups, large: Groups, job: fn(edit Groups) -> Bool fails UnknownKey) {
  var among_few = forever, among_many = forever
  for round in 1..=max_rounds {
    // Making and freeing the copies isn't part of the job, so it isn't timed.
    var fresh_small = copy small, fresh_large = copy large
    among_few = min(among_few, time(name, () => job(edit fresh_small)))
    among_many = min(among_many, time(name, () => job(edit fresh_large)))
    if round >= min_rounds and among_many <= among_few * max_slowdown { break }
  }

  Console.print("{name}: {among_few.micros()} us among few keys, {among_many.micros()} among many")
  if among_many > among_few * max_slowdown { fail TooSlow { job: name } }
}

// The first 16 keys are in blocks of two, and all of the others are in block 0.
fn make_groups(keys: [Text]) -> Groups {
  var groups = Groups.new(keys)
  for pair in keys[..16].chunks(2) { _ = groups.refine(0, pair) }
  groups
}

fn main() {
  keys = List.filled_by(many, n => "customer-{n}")
  small = make_groups(keys[..few])
  large = make_groups(keys)

  // These sizes use scratch space on the stack, on the heap, and for parallel lookups.
  for size in [1, 20, 600] {
    compare("split {size} at a time off a large block", small, large, (edit groups) => {
      for subset in keys[16..16 + 1800].chunks(size) { _ = groups.refine(1, subset) }
      groups.block_count() == 9 + 1800 / size
    })
  }

  compare("present a subset that splits nothing", small, large, (edit groups) => {
    for _ in 0..2000 { _ = groups.refine(1, keys[..4]) }
    groups.block_count() == 9
  })

  compare("refuse a subset", small, large, (edit groups) => {
    var refusals = 0
    for _ in 0..2000 {
      _ = groups.refine(1, [keys[20], "nobody"]) catch _ { refusals += 1 }
    }

    refusals == 2000
  })

  compare("list nine blocks", small, large, (edit groups) => {
    every _ in 0..2000 { groups.blocks().size == 9 }
  })

  compare("list a small block's keys, and count a large one's", small, large, (edit groups) => {
    every _ in 0..2000 {
      groups.keys_in(BlockId(1)).size == 2 and groups.size_of(BlockId(0)) > 2
    }
  })

  compare("find a key's block and a separator", small, large, (edit groups) => {
    keys[16..few].all(key => {
      groups.block_of(key) == BlockId(0) and groups.separator(key, keys[0]) == 0
    })
  })
}
