// An ordered partition of the numbers below some count, which stand for the user's keys.
//
// All of the numbers are in one list, where each block is a run of neighbors. A refinement
// swaps each number of its subset to the front of its run, and then cuts those fronts off.

// Identifies a block. Blocks are numbered from 0 in the order that they were made, so `Int(block)`
// can index a list of your own.
pub type BlockId = distinct Int where it >= 0

// A part of a block that was split: the keys that were inside the subset, or those outside it.
pub type Side = inside | outside

// A block that a subset cut in two. If the parts are the same size, the one inside the subset
// counts as the smaller.
pub data Split {
  larger: BlockId,   // This was the whole block's identifier.
  smaller: BlockId,  // This one is new.
  smaller_side: Side,
}

// Where a number is in `order`, and which run that's in.
type Place { position: Size, run: Size }

// The positions that a block has in `order`. A Place names a run and not a block, so that a run can
// be given another identifier without a visit to its members.
type Run {
  start: Size,
  end: Size,
  block: BlockId,
  marked: Size = 0,  // How many at its front are in the subset. It's 0 between refinements.
}

pub type Layout {
  order: List<Size>,
  places: List<Place>,  // By number.
  runs: List<Run>,
  run_of_block: List<Size>,
}

// Puts all of the numbers in one block, or makes no block if there are none.
pub fn Layout.new(size: Size) -> Layout {
  Layout {
    order: List.filled_by(size, number => number),
    places: List.filled_by(size, position => Place { position, run: 0 }),
    runs: if size == 0 { [] } else { [Run { start: 0, end: size, block: BlockId(0) }] },
    run_of_block: if size == 0 { [] } else { [0] },
  }
}

pub fn Layout.size(self) -> Size { @places.size }

pub fn Layout.block_count(self) -> Size { @runs.size }

pub fn Layout.block_of(self, number: Size) -> BlockId { @runs[@places[number].run].block }

pub fn Layout.members(self, block: BlockId) -> [Size] {
  run = @runs[@run_of_block[Int(block)]]
  @order[run.start..run.end]
}

// Lists the blocks in order, by jumping from the end of each run to the next.
pub fn Layout.blocks(self) -> List<BlockId> {
  var blocks = List<BlockId>(), position: Size = 0
  while position < @order.size {
    run = @runs[@places[@order[position]].run]
    blocks.push(run.block)
    position = run.end
  }

  blocks
}

// Splits each block that has numbers both inside and outside the subset.
pub fn Layout.refine(edit self, subset: [Size]) -> List<Split> {
  var touched = List<Size>(), splits = List<Split>()
  for number in subset {
    run = @places[number].run
    if @runs[run].marked == 0 { touched.push(run) }
    @mark(number)
  }

  for run in touched {
    if @runs[run].marked < @runs[run].end - @runs[run].start { splits.push(@split(run)) }
    @runs[run].marked = 0
  }

  splits
}

// Swaps a number with the first unmarked one of its run, unless it's marked already.
fn Layout.mark(edit self, number: Size) {
  Place { position, run } = @places[number]
  boundary = @runs[run].start + @runs[run].marked
  if position < boundary { return }

  displaced = @order[boundary]
  @order[position] = displaced
  @places[displaced].position = position
  @order[boundary] = number
  @places[number].position = boundary
  @runs[run].marked += 1
}

// Makes a new run of a run's marked numbers. They're the ones that move even if they're the larger
// part, since the others mustn't be touched, and in that case they take the identifier with them.
fn Layout.split(edit self, outside: Size) -> Split {
  Run { start, end, block: larger, marked } = @runs[outside]
  inside = @runs.size
  smaller = BlockId(@runs.size)
  boundary = start + marked
  for position in start..boundary { @places[@order[position]].run = inside }

  if marked <= end - boundary {
    @runs.push(Run { start, end: boundary, block: smaller })
    @runs[outside] = Run { start: boundary, end, block: larger }
    @run_of_block.push(inside)
    Split { larger, smaller, smaller_side: :inside }
  } else {
    @runs.push(Run { start, end: boundary, block: larger })
    @runs[outside] = Run { start: boundary, end, block: smaller }
    @run_of_block[Int(larger)] = inside
    @run_of_block.push(outside)
    Split { larger, smaller, smaller_side: :outside }
  }
}
