// Says how much room an item takes when it comes in, and how far it grows.

import ./trim { Item }

// Required items and those with a priority come in at their least sizes. All others come whole.
// Companions come in the same way as the item that brings them. Cut items grow to their ample
// sizes, and no further until everything else has had its turn.
pub type Sizing = least | ample | whole

pub fn Sizing.size_of(self, item: Item) -> Size {
  if self is :whole or not (0 < item.least_size < item.size) { return item.size }
  if self is :least { return item.least_size }
  if 0 < item.ample_size < item.size { max(item.ample_size, item.least_size) } else { item.size }
}
