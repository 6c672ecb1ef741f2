// A set of positions that can find the next one quickly, however far away it is.

import bitset { BitSet }

const block_size = 64

// A BitSet alone would scan every word of a long gap, for each item in it that's tried.
pub type PositionSet { pub readonly has: List<Bool>, used_blocks: BitSet }

// Returns an empty set that has room for the positions below `count`.
pub fn PositionSet.new(count: Size) -> PositionSet {
  PositionSet { has: List.filled(count, false), used_blocks: BitSet.new() }
}

pub fn PositionSet.add(edit self, at: Size) {
  @has[at] = true
  @used_blocks.add(at / block_size)
}

pub fn PositionSet.remove(edit self, at: Size) {
  @has[at] = false
  block = at / block_size
  if @first_in_block(block * block_size) is none { @used_blocks.remove(block) }
}

// Returns the least position in the set that's `from` or more.
pub fn PositionSet.first_from(self, from: Size) -> Size? {
  if @first_in_block(from) is some(at) { return at }
  block = try @used_blocks.first_from(from / block_size + 1)
  @first_in_block(block * block_size)
}

// Like `first_from`, but only looks as far as the end of the block that `from` is in.
fn PositionSet.first_in_block(self, from: Size) -> Size? {
  for at in from..min((from / block_size + 1) * block_size, @has.size) {
    if @has[at] { return at }
  }

  none
}
