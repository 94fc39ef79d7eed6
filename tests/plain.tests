// Compares the package with a plain version of its algorithm, which is how it worked before it was
// tuned. Unlike the model, this is quick enough for large inputs, and gives each block's keys in
// the same order too.
import random
import refinable { BlockId, Partition, Split, UnknownKey }

data Run { start: Int, end: Int, block: Int, marked: Int = 0 }
data Place { position: Int, run: Int }
data Origin { parent: Int, label: Int }

type Untuned<K: Key + Copy + Owned> {
  keys: Set<K>,
  order: List<Int>,
  places: List<Place>,
  runs: List<Run>,
  run_of_block: List<Int> = [0],
  origins: Map<Int, Origin> = Map(),  // By block.
}

fn Untuned.new(keys: [K]) -> Untuned<K> {
  require not keys.is_empty()

  distinct_keys = Set.of(keys)
  Untuned {
    order: List.filled_by(distinct_keys.size, number => number),
    places: List.filled_by(distinct_keys.size, position => Place { position, run: 0 }),
    runs: [Run { start: 0, end: distinct_keys.size, block: 0 }],
    keys: distinct_keys,
  }
}

fn Untuned.number_of(self, key: read K) -> Int {
  @keys.position(key) else panic("the key is known")
}

fn Untuned.block_of(self, key: read K) -> Int { @runs[@places[@number_of(key)].run].block }

fn Untuned.refine(edit self, label: Int, subset: [K]) -> List<Split> {
  var touched = List<Int>(), splits = List<Split>()
  for key in subset {
    number = @number_of(key)
    Place { position, run } = @places[number]
    boundary = @runs[run].start + @runs[run].marked
    if position < boundary { continue }
    if @runs[run].marked == 0 { touched.push(run) }
    @order.swap(position, boundary)
    @places[@order[position]].position = position
    @places[number].position = boundary
    @runs[run].marked += 1
  }

  for run in touched {
    Run { start, end, block: larger, marked } = @runs[run]
    @runs[run].marked = 0
    if marked == end - start { continue }

    smaller = @runs.size
    for number in @order[start..start + marked] { @places[number].run = smaller }
    is_inside_smaller = 2 * marked <= end - start
    (inside, outside) = if is_inside_smaller { (smaller, larger) } else { (larger, smaller) }
    @runs[run] = Run { start: start + marked, end, block: outside }
    @runs.push(Run { start, end: start + marked, block: inside })
    @run_of_block.push(0)
    @run_of_block[outside] = run
    @run_of_block[inside] = smaller
    @origins[smaller] = Origin { parent: larger, label }
    splits.push(Split {
      larger: BlockId(larger),
      smaller: BlockId(smaller),
      smaller_side: if is_inside_smaller { :inside } else { :outside },
    })
  }

  splits
}

fn Untuned.separator(self, a: read K, b: read K) -> Int? {
  var left = @block_of(a), right = @block_of(b), label: Int? = none
  while left != right {
    origin = @origins[max(left, right)]
    (left, right, label) = (min(left, right), origin.parent, origin.label)
  }

  label
}

// Like any caller's generic code, this asks no more of K than Partition does.
fn expect_agreement<K: Key + Copy + Owned>(keys: [K], subsets: [List<K>]) {
  var partition = Partition<K, Int>.new(keys), plain = Untuned(keys)
  for label, subset in subsets {
    expect partition.refine(label, subset) == plain.refine(label, subset)
  }

  runs = plain.runs.sorted_by(run => run.start)
  expect partition.blocks() == runs.map(run => BlockId(run.block))
  for run in runs {
    members = plain.order[run.start..run.end].map(number => copy plain.keys.key_at(number))
    expect partition.keys_in(BlockId(run.block)) == members
    expect partition.size_of(BlockId(run.block)) == members.size
  }

  // Neighbors in the order were separated late, and other pairs early.
  for position, number in plain.order {
    key = plain.keys.key_at(number)
    expect partition.block_of(key) == BlockId(plain.block_of(key))
    for other in [position, plain.order[max(position - 1, 0)]] {
      other_key = plain.keys.key_at(other)
      expect partition.separator(key, other_key) == plain.separator(key, other_key)
    }
  }
}

fn draw<K: Copy>(edit rng: random.Rng, keys: [K], count: Int) -> List<K> {
  List.filled_by(count, _ => keys[rng.below(keys.size)])
}

test "it agrees on customers who buy products of falling popularity" {
  var rng = random.new(1)
  customers = List.filled_by(3000, n => "customer-{10_000_000 + 89 * n}")
  expect_agreement(customers, List.filled_by(150, n => draw(edit rng, customers, 1500 / (n + 1))))
}

test "it agrees on subsets that are small, large and in between" {
  var rng = random.new(2)
  keys = List.filled_by(each(20, 2000), n => (n % 7, n))
  sizes = List.filled_by(300, size => size) + [511, 512, 513, 20_000]
  expect_agreement(keys, sizes.map(size => draw(edit rng, keys, size)))
}

// test/threads.stet takes these sizes through real threads.
test "it agrees with so many keys that smaller subsets are looked up in parallel" {
  var rng = random.new(6)
  keys = List.filled_by(1 << 18, key => key)
  expect_agreement(
    keys,
    [127, 128, 129, 143, 144, 300, 511].map(size => draw(edit rng, keys, size)),
  )
}

data Machine { site: Text, rack: u8, roles: List<Text> }

test "it agrees on keys that are records" {
  var rng = random.new(5)
  machines = List.filled_by(600, n => {
    Machine { site: "site-{n % 3}", rack: u8(n / 3 % 20), roles: List.filled(n / 60, "web") }
  })

  expect_agreement(machines, List.filled_by(50, n => draw(edit rng, machines, 1100 / (n + 1))))
}

test "it agrees when there are only a few large blocks" {
  var rng = random.new(4)
  keys = List.filled_by(2000, key => key)
  expect_agreement(keys, List.filled_by(each(0..6), _ => draw(edit rng, keys, 2000)))
}

test "it agrees when each subset is most of the last" {
  var keys = List.filled_by(300, key => key), rng = random.new(3)
  rng.shuffle(edit keys)
  expect_agreement(keys.sorted(), List.filled_by(100, turn => copy keys[2 * turn..]))
}

test "it agrees on generated subsets" (last_key: u8, picks: List<List<u8>>) {
  keys = List.filled_by(Int(last_key) + 1, key => key)
  expect_agreement(keys, picks.map(subset => subset.map(pick => keys[Int(pick) % keys.size])))
}
