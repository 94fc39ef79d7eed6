// An ordered partition of the numbers below some count, which stand for the user's keys.
//
// All of the numbers are in one list, where each block is a run of neighbors.

// Identifies a block. Blocks are numbered from 0 in the order that they were made, so `Int(block)`
// can index a list of your own.
pub type BlockId = distinct Int where it >= 0

// Where a number is in `order`, and which run that's in.
type Place { position: Size, run: Size }

// The positions that a block has in `order`. A Place names a run and not a block, so that a run can
// be given another identifier without a visit to its members.
type Run { start: Size, end: Size, block: BlockId }

pub type Layout {
  order: List<Size>,
  places: List<Place>,  // By number.
  runs: List<Run>,
  run_of_block: List<Size>,
}

// Puts all of the numbers in one block, or makes no block if there are none.
pub fn Layout.new(size: Size) -> Layout {
  Layout {
    order: List.filled_by(size, number => number),
    places: List.filled_by(size, position => Place { position, run: 0 }),
    runs: if size == 0 { [] } else { [Run { start: 0, end: size, block: BlockId(0) }] },
    run_of_block: if size == 0 { [] } else { [0] },
  }
}

pub fn Layout.size(self) -> Size { @places.size }

pub fn Layout.block_count(self) -> Size { @runs.size }

pub fn Layout.block_of(self, number: Size) -> BlockId { @runs[@places[number].run].block }

pub fn Layout.members(self, block: BlockId) -> [Size] {
  run = @runs[@run_of_block[Int(block)]]
  @order[run.start..run.end]
}

// Lists the blocks in order, by jumping from the end of each run to the next.
pub fn Layout.blocks(self) -> List<BlockId> {
  var blocks = List<BlockId>(), position: Size = 0
  while position < @order.size {
    run = @runs[@places[@order[position]].run]
    blocks.push(run.block)
    position = run.end
  }

  blocks
}
