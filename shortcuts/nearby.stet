// Finds the items that are most likely to fit because some others have just been kept: those close
// to them in the list, and those that name them as companions.

import ../trim { Item, companions_exist }

// For each position, the items that name it.
pub type Nearby { pub readonly named_by: List<List<Size>> }
  claim every names in @named_by {
    every at in names { at < @named_by.size }
  }

pub fn Nearby.new(items: [Item]) -> Nearby {
  proved require companions_exist(items)
  claim result.named_by.size == items.size

  var named_by = List.filled(items.size, List<Size>())
  for at, item in items {
    for companion in item.companions { named_by[companion].push(at) }
  }

  Nearby { named_by }
}

// Returns the positions within `reach` of the recent ones, and those that name them, in order.
pub fn Nearby.around(self, recent: [Size], reach: Size) -> List<Int> {
  proved require every at in recent { at < @named_by.size }
  claim every at in result { 0 <= at < @named_by.size }

  var found = List<Int>()
  for at in recent {
    for near in max(at - reach, 0)..min(at + reach + 1, @named_by.size) { found.push(near) }
    for naming in @named_by[at] { found.push(naming) }
  }

  found.sort()
  found.dedup()
  found
}
