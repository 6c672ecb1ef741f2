// An item's least and ample sizes as they count. These say again what sizing.stet works out, so
// that a slip there can't change the claims too.

import ../trim { Item }

// An item's least size, or its full size if it can't be cut.
pub spec fn least_size_of(item: Item) -> Size {
  if item.least_size == 0 { item.size } else { min(item.least_size, item.size) }
}

// An item's ample size, or its full size if that has no effect.
pub spec fn ample_size_of(item: Item) -> Size {
  if item.ample_size == 0 or item.least_size == 0 { return item.size }
  min(max(item.ample_size, item.least_size), item.size)
}
