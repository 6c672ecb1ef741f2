// Says how much room an item takes when it comes in, and how far it grows.

import ./trim { Item }

// The size that an item comes in at. Its companions come in the same way.
pub type Sizing = least | whole

pub fn Sizing.size_of(self, item: Item) -> Size {
  if self is :least and can_be_cut(item) { item.least_size } else { item.size }
}

// The size that a cut item grows toward. It's the ample one until everything else has had its turn.
pub type Goal = ample | whole

pub fn Goal.size_of(self, item: Item) -> Size {
  if self is :whole or not can_be_cut(item) { return item.size }
  if 0 < item.ample_size < item.size { max(item.ample_size, item.least_size) } else { item.size }
}

fn can_be_cut(item: Item) -> Bool { 0 < item.least_size < item.size }
