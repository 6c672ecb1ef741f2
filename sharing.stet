// Shares out room among cut items, in a time that hardly depends on their sizes.
//
// The result is as if each unit went to the item with the highest priority, then the smallest
// allowed size, then the earliest position. Think of water that rises through them: at a given
// level, each item is that size if it can be, and a higher priority lies a whole step deeper.

part proofs/sharing

// The cut item at position `at`, which may grow from `allowed` to `most`.
pub data Share { at: Size, priority: Size, allowed: Size, most: Size } where allowed <= most

// No size is larger, so one priority has its most before the next starts to grow.
const step: i128 = 1 << 56

type Level = i128 where -step * step <= it <= step + 1

// Grows the shares, which are in the list's order, until each has its most or the room is used up.
pub fn share_out(edit shares: List<Share>, room: i128) {
  proved require room >= 0
  claim shares.size == old shares.size
    and every i, share in shares { share.grew_from((old shares)[i]) }
  claim total_of(shares) <= total_of(old shares) + room
  claim total_of(shares) == total_of(old shares) + room
    or every share in shares { share.allowed == share.most }

  level = highest_level(shares, room)

  // What's left isn't enough to reach the next level, so the earliest get one more unit each.
  var left = room - units_for(shares, level)
  spec spare = left
  for i in 0..shares.size {
    invariant every j in 0..i {
      shares[j].grew_from((old shares)[j]) and shares[j].allowed >= (old shares)[j].size_at(level)
    }

    invariant 0 <= left <= spare
    invariant total_of(shares)
      == total_of(old shares) + needed_for((old shares)[..i], level) + spare - left
    invariant left == 0
      or spare - left
        == needed_for((old shares)[..i], level + 1) - needed_for((old shares)[..i], level)

    edit share = shares[i]
    size = share.size_at(level)
    extra = if left > 0 { share.size_at(level + 1) - size } else { 0 }
    share.allowed = size + extra
    left -= extra
  }
}

fn highest_level(shares: [Share], room: i128) -> Level {
  proved require room >= 0
  claim result <= step and needed_for(shares, result) <= room
  claim result == step or needed_for(shares, result + 1) > room

  var low: Level = 0, high: Level = step
  for i, share in shares {
    invariant low <= 0 and every earlier in shares[..i] { low <= -step * earlier.priority }

    low = min(low, -step * share.priority)
  }

  while low < high {
    // There's room for `low`, and none for any level above `high`.
    invariant low <= high <= step and needed_for(shares, low) <= room
    invariant high == step or needed_for(shares, high + 1) > room

    middle = high - (high - low) / 2
    if units_for(shares, middle) <= room { low = middle } else { high = middle - 1 }
  }

  low
}

// How much room it takes to bring all of these to a level.
fn units_for(shares: [Share], level: Level) -> i128 {
  claim result == needed_for(shares, level) and result >= 0

  var units: i128 = 0
  for share in shares { units += share.size_at(level) - share.allowed }
  units
}

fn Share.size_at(self, level: Level) -> Size {
  Size(min(max(level + step * @priority, @allowed), @most))
}
