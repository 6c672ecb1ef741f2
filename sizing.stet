// Says how much room an item takes when it comes in.

import ./trim { Item }

// Required items and those with a priority come in at their least sizes. All others come whole.
// Companions come in the same way as the item that brings them.
pub type Sizing = least | whole

pub fn Sizing.size_of(self, item: Item) -> Size {
  if self is :least and 0 < item.least_size < item.size { item.least_size } else { item.size }
}
