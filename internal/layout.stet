// An ordered partition of the numbers below some count, which stand for the user's keys.
//
// All of the numbers are in one list, where each block is a run of neighbors. A refinement
// swaps each number of its subset to the front of its run, and then cuts those fronts off.
//
// New numbers go at the end. A removed one leaves a vacant position between two runs, which is
// never used again, and a block that has ended keeps an empty run.
//
// Fewer than 2^32 keys are ever added, so every number, position and count fits in a u32.
//
// Some `proved require` lines spell out `id_count`, `block_of` or `Run.size`. If they called
// ordinary code, an importer's `must not panic` would be refused, as test/release_strict_* show.

import ./gaps { Gaps }

// The most numbers that can ever be added.
pub const capacity = u32.max_value()

// What `order` has at a position whose number was removed.
const vacant = u32.max_value()

// How many numbers ahead of its use a read is started.
const prefetch_step = 8

// Identifies a block. Blocks are numbered from 0 in the order that they were made, so `Int(block)`
// can index a list of your own.
pub type BlockId = distinct Int where it >= 0

// A part of a block that was split: the keys that were inside the subset, or those outside it.
pub type Side = inside | outside

// A block that a subset cut in two. If the parts are the same size, the one inside the subset
// counts as the smaller.
pub data Split {
  larger: BlockId,   // This was the whole block's identifier.
  smaller: BlockId,  // This one is new.
  smaller_side: Side,
}

// What a subset did to a layout.
pub data Refinement {
  splits: List<Split>,
  covers_last: Bool,  // Whether it had the whole of the block that's at the end of `order`.
}

// Where a number is in `order`, and which run that's in.
type Place { position: u32, run: u32 }

// The positions that a block has in `order`. A Place names a run and not a block, so that a run can
// be given another identifier without a visit to its members.
type Run {
  start: u32,
  end: u32,
  block: u32,
  marked: u32 = 0,  // How many at its front are in the subset. It's 0 between refinements.
}

fn Run.size(self) -> Int { Int(@end) - @start }

pub type Layout {
  order: List<u32>,
  places: List<Place>,  // By number.
  runs: List<Run>,
  run_of_block: List<u32>,
  ended_count: u32 = 0,
  gaps: Gaps = Gaps(),
}
  claim @places.size <= @order.size <= capacity, @run_of_block.size == @runs.size
  // `order` has each number once, where its Place says, and that's within the run that it names.
  claim every position, number in @order {
    number == vacant or (number < @places.size and @places[number].position == position)
  }
  claim every number, place in @places {
    place.position < @order.size and @order[place.position] == number
  }
  claim every place in @places {
    place.run < @runs.size and @runs[place.run].start <= place.position < @runs[place.run].end
  }
  // No run has a vacant position, and no two overlap.
  claim every run in @runs {
    run.start <= run.end <= @order.size and run.marked <= run.size()
  }
  claim every run in @runs {
    every position in run.start..run.end { @order[position] != vacant }
  }
  claim every index, run in @runs {
    every place in @places {
      if run.start <= place.position < run.end { place.run == index }
    }
  }
  // So there are no more runs than positions, since each that's empty has left one vacant.
  claim @runs.sum(run => run.size()) == @places.size,
    @runs.count(run => run.size() == 0) == @ended_count
  claim @runs.size - @ended_count <= @places.size, @places.size + @ended_count <= @order.size
  claim every position: Int {
    @gaps.has(position) == (0 <= position < @order.size and @order[position] == vacant)
  }
  // Runs and blocks are paired off.
  claim every index, run in @runs { run.block < @runs.size and @run_of_block[run.block] == index }
  claim every block, index in @run_of_block { index < @runs.size and @runs[index].block == block }

// Puts all of the numbers in one block, or makes no block if there are none.
pub fn Layout.new(size: u32) -> Layout {
  Layout {
    order: List.filled_by(size, number => u32(number)),
    places: List.filled_by(size, position => Place { position: u32(position), run: 0 }),
    runs: if size == 0 { [] } else { [Run { start: 0, end: size, block: 0 }] },
    run_of_block: if size == 0 { [] } else { [0] },
  }
}

pub fn Layout.size(self) -> Size { @places.size }

// How many numbers have ever been added. Each has had a position of its own.
pub fn Layout.position_count(self) -> Size { @order.size }

pub fn Layout.id_count(self) -> Size { @runs.size }

pub fn Layout.block_count(self) -> Size { @runs.size - @ended_count }

pub fn Layout.block_of(self, number: Size) -> BlockId {
  proved require number < @size()

  BlockId(@runs[@places[number].run].block)
}

inline fn Layout.find_run(self, block: BlockId) -> Run {
  proved require Int(block) < @runs.size

  // Most runs have the same index as their block, so the second read needn't wait for the first.
  @runs.prefetch(Int(block))
  @runs[@run_of_block[Int(block)]]
}

pub fn Layout.members(self, block: BlockId) -> [u32] {
  proved require Int(block) < @runs.size
  claim (result.size > 0) == @has_block(block), result.all_distinct(number => number)
  claim every number in result { number < @size() and @block_of(number) == block }
  claim every number in 0..@size() {
    if @block_of(number) == block { result.has(number) }
  }

  run = @find_run(block)
  @order[run.start..run.end]
}

// Lists the blocks in order, in time proportional to their number.
pub fn Layout.blocks(self) -> List<BlockId> {
  claim every block in result { @has_block(block) }
  claim every run in @runs { run.size() == 0 or result.has(BlockId(run.block)) }
  claim every j in 0..result.size {
    every i in 0..j { @rank(result[i]) < @rank(result[j]) }
  }

  claim result.size == @block_count() by { counts_blocks(self, result) }

  // A jump costs three cache misses, and a scan little for each position.
  if @order.size <= 64 * @block_count() { @blocks_by_scanning() } else { @blocks_by_jumping() }
}

// Writes each block at the position where it starts, and then reads them off in order.
fn Layout.blocks_by_scanning(self) -> List<BlockId> {
  // This visits every position, which is only in proportion to the blocks if there are many.
  proved require @order.size <= 128 * (@runs.size - @ended_count)
  claim every block in result { @has_block(block) }
  claim every run in @runs { run.size() == 0 or result.has(BlockId(run.block)) }
  claim every j in 0..result.size {
    every i in 0..j { @rank(result[i]) < @rank(result[j]) }
  }

  no_block = u32.max_value()
  var starting = List.filled(@order.size, no_block), blocks = List<BlockId>()
  prove every index, run in @runs { run.size() == 0 or @places[@order[run.start]].run == index }
  for at, run in @runs {
    invariant every position, block in starting {
      block == no_block or (@has_block(BlockId(block)) and @rank(BlockId(block)) == position)
    }

    invariant every done in @runs[..at] { done.size() == 0 or starting[done.start] == done.block }

    if run.size() > 0 { starting[run.start] = run.block }
  }

  blocks.reserve_exact(@block_count())
  for position, block in starting {
    invariant every found in blocks { @has_block(found) and @rank(found) < position }
    invariant every run in @runs {
      if run.size() > 0 and run.start < position { blocks.has(BlockId(run.block)) }
    }

    if block != no_block { blocks.push(BlockId(block)) }
  }

  blocks
}

// Jumps from the start of each run or gap to its end. No two gaps are neighbors.
fn Layout.blocks_by_jumping(self) -> List<BlockId> {
  claim every block in result { @has_block(block) }
  claim every run in @runs { run.size() == 0 or result.has(BlockId(run.block)) }
  claim every j in 0..result.size {
    every i in 0..j { @rank(result[i]) < @rank(result[j]) }
  }

  var blocks = List<BlockId>(), position: Size = 0
  while position < @order.size {
    invariant every block in blocks { @has_block(block) and @run_named(block).end <= position }

    invariant every run in @runs {
      if run.size() > 0 and run.start < position { blocks.has(BlockId(run.block)) }
    }

    decreases @order.size - position

    end = if @order[position] == vacant {
      @gaps.end_of(u32(position))
    } else {
      run = @runs[@places[@order[position]].run]
      blocks.push(BlockId(run.block))
      run.end
    }

    // An importer's `must terminate` doesn't use the type's claims, so it needs to see this.
    if end <= position { never }
    position = end
  }

  blocks
}

// Puts the next few numbers at the end, in the block that's there if it's given, or else in a new
// one. Returns their block.
pub fn Layout.grow(edit self, count: Size, last: BlockId?) -> BlockId {
  proved require 0 < count <= capacity - @order.size
  proved require @is_unmarked(), last is none or last == @last_block()
  claim @is_unmarked(), @size() == old @size() + count
  claim @position_count() == old @position_count() + count, @ended_count == old @ended_count
  claim @id_count() == old @id_count() + Int(last is none)
  claim result == (last else BlockId(old @id_count())), result == @last_block()
  claim every number in 0..@size() {
    @block_of(number) == if number < old @size() { (old self).block_of(number) } else { result }
  }

  claim every block: BlockId {
    @has_block(block) == (block == result or (old self).has_block(block))
      and if (old self).has_block(block) {
        @rank(block) == (old self).rank(block) and (block == result or @rank(block) < @rank(result))
      }
  }

  start = u32(@order.size)
  block = last else BlockId(@runs.size)
  if last is none {
    @run_of_block.push(u32(@runs.size))
    @runs.push(Run { start, end: start, block: u32(Int(block)) })
  }

  run = @run_of_block[Int(block)]
  for offset in 0..count {
    invariant @order.size == start + offset, @places.size == old @places.size + offset
    invariant every position, number in @order {
      number
        == if position < start {
          (old @order)[position]
        } else {
          old @places.size + position - start
        }
    }

    invariant every number, place in @places {
      if number < old @places.size {
        place == (old @places)[number]
      } else {
        place.position == start + number - old @places.size and place.run == run
      }
    }

    @order.push(u32(@places.size))
    @places.push(Place { position: u32(start + offset), run })
  }

  @runs[run].end = u32(start + count)
  block
}

// Removes a number, and then gives it to what was the highest, as a Map does with its entries.
pub fn Layout.swap_remove(edit self, number: Size) {
  proved require number < @places.size, @is_unmarked()

  spec emptied = (old self).block_of(number)
  claim @is_unmarked(), @size() == old @size() - 1
  claim @position_count() == old @position_count(), @id_count() == old @id_count()
  claim every other in 0..@size() {
    @block_of(other) == (old self).block_of(if other == number { @size() } else { other })
  }

  // Only that number's block can end, and the order stays as it was.
  claim every block: BlockId {
    block == emptied or @has_block(block) == (old self).has_block(block)
  }

  claim every a in 0..@size() {
    every b in 0..@size() {
      (@rank(@block_of(a)) < @rank(@block_of(b)))
        == ((old self).rank(@block_of(a)) < (old self).rank(@block_of(b)))
    }
  }

  claim if (old self).last_block() is some(block) and @has_block(block) { @last_block() == block }

  // The run gives up its first position, so the last run still reaches the end of `order`.
  Place { position, run } = @places[number]
  front = @runs[run].start
  displaced = @order[front]
  @order[position] = displaced
  @places[displaced].position = position
  @order[front] = vacant
  @gaps.add(front)
  @runs[run].start += 1
  if @runs[run].size() == 0 { @ended_count += 1 }

  @places.swap_remove(number)
  if number < @places.size { @order[@places[number].position] = u32(number) }
}

// Splits each block that has numbers both inside and outside the subset. `touched` is scratch
// space.
pub fn Layout.refine(edit self, subset: [u32], edit touched: [u32]) -> Refinement {
  proved require touched.size == subset.size
  proved require @is_unmarked(), every number in subset { number < @size() }
  claim @is_unmarked(), @size() == old @size(), @has_same_gaps(old self)

  // Nothing changes for a number outside the subset, unless one from the subset took its position.
  claim every number, place in old @places {
    if not subset.has(number) {
      @places[number].run == place.run
        and (@places[number].position == place.position or subset.has(@order[place.position]))
    }
  }

  claim @is_refinement(old self, subset), @has_same_ended_blocks(old self)
  claim @is_reported_by(result.splits, old self, subset)
  claim @keeps_last_block(old self, subset, result.splits, result.covers_last)

  touched_count = @mark_all(subset, edit touched)
  prove every index, run in @runs { run.size() == 0 or @places[@order[run.start]].run == index }
  @split_marked(touched[..touched_count])
}

// Marks the subset's numbers, writes their runs at the front of `touched`, and returns how many.
fn Layout.mark_all(edit self, subset: [u32], edit touched: [u32]) -> Size {
  proved require touched.size == subset.size
  proved require @is_unmarked(), every number in subset { number < @size() }
  claim result <= touched.size,
    @are_marked_runs(touched[..result]),
    @differs_only_in_marks(old self)
  claim every number in 0..@size() { @is_marked(number) == subset.has(number) }
  claim @has_only_made_way(old self)

  var touched_count: Size = 0
  for number in subset.first_items(2 * prefetch_step) { @prefetch_run(number) }
  for at, number in subset {
    // Exactly the numbers that have been seen are marked, however often each was repeated.
    invariant every other in 0..@size() { @is_marked(other) == subset[..at].has(other) }
    invariant @has_only_made_way(old self)

    if subset.get(at + 4 * prefetch_step) is some(later) { @prefetch_place(later) }
    if subset.get(at + 2 * prefetch_step) is some(later) { @prefetch_run(later) }
    if subset.get(at + prefetch_step) is some(later) { @prefetch_boundary(later) }

    // It's hard to predict which runs are new, so this counts them without a branch.
    run = @places[number].run
    touched[touched_count] = run
    touched_count += Int(@runs[run].marked == 0)
    @mark(number)
  }

  touched_count
}

// Splits the runs that are partly marked, and clears all of the marks.
fn Layout.split_marked(edit self, touched: [u32]) -> Refinement {
  proved require @are_marked_runs(touched)
  claim @is_unmarked(), @size() == old @size(), @has_same_gaps(old self)
  claim every number in 0..@size() { @is_in_its_part(number, old self) }
  claim @order == old @order
  claim every number, place in old @places {
    (old self).is_marked(number) or @places[number] == place
  }

  claim @has_blocks_from(result.splits, old self), @follows_marks(result.splits, old self)
  claim @has_same_ended_blocks(old self), (old self).are_partly_marked(result.splits)
  claim if @last_number() is some(last) { result.covers_last == (old self).is_marked(last) }

  var splits = List<Split>(), covers_last = false
  for at, run in touched {
    invariant @are_marked_runs(touched[at..]), @size() == old @size(), @has_same_gaps(old self)
    invariant if @last_number() is some(last) {
      covers_last == ((old self).is_marked(last) and @run_of(last).marked == 0)
    }

    invariant every number, place in @places {
      place.position == (old @places)[number].position
        and if @run_of(number).marked > 0 {
          place.run == (old @places)[number].run and @run_of(number) == (old self).run_of(number)
        } else {
          @is_in_its_part(number, old self)
        }
    }

    invariant every number, place in old @places {
      (old self).is_marked(number) or @places[number].run == place.run
    }

    invariant @has_blocks_from(splits, old self), @follows_marks(splits, old self)
    invariant @has_same_ended_blocks(old self)
    invariant (old self).are_partly_marked(splits)
    invariant every split in splits {
      @run_named(split.larger).marked == 0 and @run_named(split.smaller).marked == 0
    }

    invariant every index, current in @runs {
      if current.marked > 0 { index < old @runs.size and current == (old @runs)[index] }
    }

    if @runs[run].marked < @runs[run].size() {
      splits.push(@split(run))
    } else if @runs[run].end == @order.size {
      covers_last = true
    }

    @runs[run].marked = 0
  }

  Refinement { splits, covers_last }
}

// Swaps a number with the first unmarked one of its run, unless it's marked already.
fn Layout.mark(edit self, number: Size) {
  proved require number < @size()
  claim @differs_only_in_marks(old self)
  claim every other in 0..@size() {
    @is_marked(other) == (other == number or (old self).is_marked(other))
  }

  claim every index, run in @runs {
    (run.marked > 0) == (index == @places[number].run or (old @runs)[index].marked > 0)
  }

  Place { position, run } = @places[number]
  boundary = @runs[run].start + @runs[run].marked
  if position < boundary { return }

  // The numbers that follow are the next to be displaced, by this subset or a later one.
  ahead = Int(boundary) + prefetch_step
  if ahead < @runs[run].end { @prefetch_place(@order[ahead]) }

  displaced = @order[boundary]
  @order[position] = displaced
  @places[displaced].position = position
  @order[boundary] = u32(number)
  @places[number].position = boundary
  @runs[run].marked += 1
}

// Makes a new run of a run's marked numbers. They're the ones that move even if they're the larger
// part, since the others mustn't be touched, and in that case they take the identifier with them.
fn Layout.split(edit self, outside: u32) -> Split {
  proved require outside < @runs.size,
    0 < @runs[outside].marked < @runs[outside].end - @runs[outside].start
  claim @size() == old @size(), @runs.size == old @runs.size + 1, @has_same_gaps(old self)
  claim every index, run in @runs {
    if index == outside or index == old @runs.size {
      run.marked == 0
    } else {
      run == (old @runs)[index]
    }
  }

  Run { start, end, block: larger, marked } = @runs[outside]
  inside = u32(@runs.size)
  smaller = inside
  boundary = start + marked
  for position in start..boundary {
    // The numbers before this position are in the new run, and nothing else has changed.
    invariant every number, place in old @places {
      @places[number].position == place.position
        and @places[number].run
          == if start <= place.position < position { inside } else { place.run }
    }

    @places[@order[position]].run = inside
  }

  if marked <= end - boundary {
    @runs.push(Run { start, end: boundary, block: smaller })
    @runs[outside] = Run { start: boundary, end, block: larger }
    @run_of_block.push(inside)
    Split { larger: BlockId(larger), smaller: BlockId(smaller), smaller_side: :inside }
  } else {
    @runs.push(Run { start, end: boundary, block: larger })
    @runs[outside] = Run { start: boundary, end, block: smaller }
    @run_of_block[larger] = inside
    @run_of_block.push(outside)
    Split { larger: BlockId(larger), smaller: BlockId(smaller), smaller_side: :outside }
  }
}

// Marking a number reads its place, then its run, and then that run's boundary. In a large layout,
// each is a cache miss whose address comes from the one before. These start the three reads early,
// so that those of several numbers overlap.

pub inline fn Layout.prefetch_place(self, number: Size) { @places.prefetch(number) }

inline fn Layout.prefetch_run(self, number: Size) {
  proved require number < @size()

  Place { position, run } = @places[number]
  @runs.prefetch(run)
  @order.prefetch(position)
}

inline fn Layout.prefetch_boundary(self, number: Size) {
  proved require number < @size()

  run = @runs[@places[number].run]
  @order.prefetch(Int(run.start) + run.marked)
}

// Someone who lists one block's members often goes on to the next block. This starts the reads for
// the blocks that follow, and returns a number that's soon to be listed, unless this is near a gap
// or the end.
pub inline fn Layout.prefetch_after(self, block: BlockId) -> u32? {
  proved require Int(block) < @runs.size
  claim if result is some(number) { number < @size() }

  upcoming = @order[@find_run(block).end..]
  @prefetch_place(try upcoming.get(prefetch_step))
  number = upcoming[prefetch_step / 2]
  if number == vacant { return none }
  @runs.prefetch(@places[number].run)
  @run_of_block.prefetch(@places[number].run)
  number
}

// The claims above are written in terms of these definitions, which are never compiled.

pub spec fn Layout.is_unmarked(self) -> Bool {
  every run in @runs { run.marked == 0 }
}

spec fn Layout.run_of(self, number: Int) -> Run { @runs[@places[number].run] }

spec fn Layout.is_marked(self, number: Int) -> Bool {
  @places[number].position < @run_of(number).start + @run_of(number).marked
}

// Whether a list has each run that has a mark, once, and no others.
spec fn Layout.are_marked_runs(self, indexes: [u32]) -> Bool {
  (every index in indexes { index < @runs.size and @runs[index].marked > 0 })
    and (every index, run in @runs { run.marked == 0 or indexes.has(index) })
    and every j in 0..indexes.size {
      every i in 0..j { indexes[i] != indexes[j] }
    }
}

pub spec fn Layout.has_same_gaps(self, before: Layout) -> Bool {
  @order.size == before.order.size
    and @ended_count == before.ended_count
    and identical(@gaps, before.gaps)
}

spec fn Layout.differs_only_in_marks(self, before: Layout) -> Bool {
  @size() == before.size()
    and @has_same_gaps(before)
    and @runs.size == before.runs.size
    and @run_of_block == before.run_of_block
    and (every number, place in @places { place.run == before.places[number].run })
    and every index, run in @runs {
      run.start == before.runs[index].start
        and run.end == before.runs[index].end
        and run.block == before.runs[index].block
    }
}

// Whether each unmarked number is where it was, unless a marked one has that position now.
spec fn Layout.has_only_made_way(self, before: Layout) -> Bool {
  every number, place in before.places {
    @is_marked(number)
      or @places[number].position == place.position
      or @is_marked(@order[place.position])
  }
}

// Whether a number's run is now the marked or the unmarked part of the run that it was in.
spec fn Layout.is_in_its_part(self, number: Int, before: Layout) -> Bool {
  whole = before.run_of(number)
  part = @run_of(number)
  if before.is_marked(number) {
    part.start == whole.start and part.end == whole.start + whole.marked
  } else {
    part.start == whole.start + whole.marked and part.end == whole.end
  }
}

// Whether a block has been made and hasn't ended.
pub spec fn Layout.has_block(self, block: BlockId) -> Bool {
  Int(block) < @runs.size and @run_named(block).size() > 0
}

pub spec fn Layout.numbers_ever(self) -> Int { @order.size }

// The number that has the final position, unless that's vacant.
pub spec fn Layout.last_number(self) -> Size? {
  number = try @order.last()
  if number < @places.size { number } else { none }
}

pub spec fn Layout.last_block(self) -> BlockId? { BlockId(@run_of(try @last_number()).block) }

// How many positions come before a block's.
pub spec fn Layout.rank(self, block: BlockId) -> Int { @run_named(block).start }

spec fn Layout.run_named(self, block: BlockId) -> Run { @runs[@run_of_block[Int(block)]] }

// Two numbers share a block if they did before and the subset has both or neither. Numbers that
// were apart stay in the same order, and otherwise the one that's in the subset goes first.
pub spec fn Layout.is_refinement(self, before: Layout, subset: [u32]) -> Bool {
  (every a in 0..@size() {
    every b in 0..@size() {
      was_together = before.block_of(a) == before.block_of(b)
      (@block_of(a) == @block_of(b)) == (was_together and subset.has(a) == subset.has(b))
    }
  })
    and every a in 0..@size() {
      every b in 0..@size() {
        (@run_of(a).start < @run_of(b).start)
          == if before.block_of(a) == before.block_of(b) {
            subset.has(a) and not subset.has(b)
          } else {
            before.run_of(a).start < before.run_of(b).start
          }
      }
    }
}

// Each split is of a different block, whose numbers are now in the parts that it names.
pub spec fn Layout.is_reported_by(self, splits: [Split], before: Layout, subset: [u32]) -> Bool {
  @has_blocks_from(splits, before)
    and splits.all_distinct(split => split.larger)
    and (every split in splits {
      any number in 0..@size() { before.block_of(number) == split.larger }
    })
    and every split in splits {
      every number in 0..@size() {
        if before.block_of(number) == split.larger {
          @block_of(number) == split.part(subset.has(number))
        }
      }
    }
}

// What's left of the last block is still last, and is outside the subset unless all of it was in.
pub spec fn Layout.keeps_last_block(
  self,
  before: Layout,
  subset: [u32],
  splits: [Split],
  covers_last: Bool,
) -> Bool {
  block = before.last_block() else return true
  @last_number() is some(last)
    and before.block_of(last) == block
    and covers_last == subset.has(u32(last))
    and if covers_last {
      every split in splits { split.larger != block }
    }
}

// Whether the splits account for every new block and every change of identifier, and are right
// about which part is smaller.
spec fn Layout.has_blocks_from(self, splits: [Split], before: Layout) -> Bool {
  @id_count() == before.id_count() + splits.size
    and (every index, split in splits {
      Int(split.smaller) == before.id_count() + index
        and Int(split.larger) < before.id_count()
        and @run_named(split.smaller).size() + Int(split.smaller_side == :outside)
          <= @run_named(split.larger).size()
    })
    and every number in 0..@size() {
      index = Int(@block_of(number)) - before.id_count()
      before.block_of(number) == if index < 0 { @block_of(number) } else { splits[index].larger }
    }
}

// Whether no block has ended or come back, and none of the new ones is empty.
pub spec fn Layout.has_same_ended_blocks(self, before: Layout) -> Bool {
  every block, run in @run_of_block {
    (@runs[run].size() == 0)
      == (block < before.runs.size and before.runs[before.run_of_block[block]].size() == 0)
  }
}

// Whether each split is of a different block, which was only partly marked.
spec fn Layout.are_partly_marked(self, splits: [Split]) -> Bool {
  splits.all_distinct(split => split.larger) and every split in splits {
    Int(split.larger) < @runs.size
      and 0 < @run_named(split.larger).marked < @run_named(split.larger).size()
  }
}

// Whether each split's inside part has the numbers that were marked, and its outside part the rest.
spec fn Layout.follows_marks(self, splits: [Split], before: Layout) -> Bool {
  every split in splits {
    every number in 0..@size() {
      if before.block_of(number) == split.larger {
        @block_of(number) == split.part(before.is_marked(number))
      }
    }
  }
}

// The block that a split's keys are now in, given whether they were in the subset.
pub spec fn Split.part(self, is_inside: Bool) -> BlockId {
  if is_inside == (@smaller_side == :inside) { @smaller } else { @larger }
}

// A list that has each block once has an item for each run that isn't empty.
proof fn counts_blocks(layout: Layout, blocks: [BlockId]) {
  require blocks.all_distinct(block => block), every block in blocks { layout.has_block(block) }
  require every run in layout.runs { run.size() == 0 or blocks.has(BlockId(run.block)) }
  claim blocks.size == layout.block_count()

  kept = layout.runs.filter(run => run.size() != 0)
  pigeonhole(blocks, block => layout.run_named(block), kept)
  pigeonhole(kept, run => BlockId(run.block), blocks)
}
