// Says how much room an item takes when it comes in, and how far it grows.

import ./trim { Item }

// The size that an item comes in at. Required items and those with a priority come in at their
// least sizes, and all others come whole. Companions come in the same way as the item that brings
// them.
pub type Sizing = least | whole

pub fn Sizing.size_of(self, item: Item) -> Size {
  if self is :least and can_be_cut(item) { item.least_size } else { item.size }
}

// The size that a cut item grows toward. It's the ample one until everything else has had its turn.
pub type Goal = ample | whole

pub fn Goal.size_of(self, item: Item) -> Size {
  if self is :whole or not can_be_cut(item) { return item.size }
  if 0 < item.ample_size < item.size { max(item.ample_size, item.least_size) } else { item.size }
}

fn can_be_cut(item: Item) -> Bool { 0 < item.least_size < item.size }
