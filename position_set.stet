// A set of positions that can find the next one quickly, however far away it is.

import bitset { BitSet }

const block_size = 64

// A BitSet alone would scan every word of a long gap, for each item in it that's tried.
pub type PositionSet { pub readonly has: List<Bool>, used_blocks: BitSet }
  claim every at in 0..@has.size {
    if @has[at] { @used_blocks.has(at / block_size) }
  }
  claim every block: Size {
    if @used_blocks.has(block) {
      any at in 0..@has.size { @has[at] and at / block_size == block }
    }
  }

// Returns an empty set that has room for the positions below `count`.
pub fn PositionSet.new(count: Size) -> PositionSet {
  claim result.has.size == count and every at in 0..count { not result.has[at] }

  PositionSet { has: List.filled(count, false), used_blocks: BitSet.new() }
}

pub fn PositionSet.add(edit self, at: Size) {
  require at < @has.size
  claim @has == (old @has).with_item_at(at, true)

  @has[at] = true
  @used_blocks.add(at / block_size)
}

// `next` is the set's next position after `at`. If it's in the same block, that saves a search.
pub fn PositionSet.remove(edit self, at: Size, next: Size?) {
  require at < @has.size
  proved require if next is some(later) { at < later < @has.size and @has[later] }
  claim @has == (old @has).with_item_at(at, false)

  @has[at] = false
  block = at / block_size
  if next is some(later) and later / block_size == block { return }
  if first_in_block(@has, block * block_size) is none { @used_blocks.remove(block) }
}

// Returns the least position in the set that's `from` or more.
pub fn PositionSet.first_from(self, from: Size) -> Size? {
  claim if result is some(at) { from <= at < @has.size and @has[at] }
  claim every at in from..(result else @has.size) { not @has[at] }

  if first_in_block(@has, from) is some(at) { return at }
  block = try @used_blocks.first_from(from / block_size + 1)
  first_in_block(@has, block * block_size)
}

// Like `first_from`, but only looks as far as the end of the block that `from` is in.
fn first_in_block(has: [Bool], from: Size) -> Size? {
  claim if result is some(at) {
    from <= at < has.size and has[at] and at / block_size == from / block_size
  }

  claim every at in from..(result else has.size) {
    if at / block_size == from / block_size { not has[at] }
  }

  for at in from..min((from / block_size + 1) * block_size, has.size) {
    if has[at] { return at }
  }

  none
}
