// What the worked examples share.
import refinable { Addition, BlockId, Partition }

// Shows the blocks in order, as in "1: Ann; 0: Bo Cy".
pub fn shown<K: Key + Copy + Owned + Ordered + Shown>(partition: Partition<K>) -> Text {
  partition.blocks()
    .map(block => "{block}: {partition.keys_in(block).sorted().map(key => "{key}").join(" ")}")
    .join("; ")
}

pub const nothing_new = Addition { new_keys: 0, block: none, is_new_block: false }

pub fn joined(new_keys: Size, block: Size) -> Addition {
  Addition { new_keys, block: BlockId(block), is_new_block: false }
}

pub fn made(new_keys: Size, block: Size) -> Addition {
  Addition { new_keys, block: BlockId(block), is_new_block: true }
}
