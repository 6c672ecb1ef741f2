// Shares out room among cut items, in a time that hardly depends on their sizes.
//
// The result is as if each unit went to the item with the highest priority, then the smallest
// allowed size, then the earliest position. Think of water that rises through them: at a given
// level, each item is that size if it can be, and a higher priority lies a whole step deeper.

// The cut item at position `at`, which may grow from `allowed` to `most`.
pub data Share { at: Size, priority: Size, allowed: Size, most: Size } where allowed <= most

// No size is larger, so one priority is whole before the next starts to grow.
const step: i128 = 1 << 56

type Level = i128 where -step * step <= it <= step + 1

// Grows the shares, which are in the list's order, until they're whole or the room is used up.
pub fn share_out(edit shares: List<Share>, room: i128) {
  level = highest_level(shares, room)

  // What's left isn't enough to reach the next level, so the earliest get one more unit each.
  var left = room - units_for(shares, level)
  for edit share in shares {
    size = share.size_at(level)
    extra = if left > 0 { share.size_at(level + 1) - size } else { 0 }
    share.allowed = size + extra
    left -= extra
  }
}

fn highest_level(shares: [Share], room: i128) -> Level {
  var low: Level = 0, high: Level = step
  for share in shares { low = min(low, -step * share.priority) }
  while low < high {
    middle = high - (high - low) / 2
    if units_for(shares, middle) <= room { low = middle } else { high = middle - 1 }
  }

  low
}

// How much room it takes to bring all of these to a level.
fn units_for(shares: [Share], level: Level) -> i128 {
  var units: i128 = 0
  for share in shares { units += share.size_at(level) - share.allowed }
  units
}

fn Share.size_at(self, level: Level) -> Size {
  Size(min(max(level + step * @priority, @allowed), @most))
}
