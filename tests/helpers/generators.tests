// Calls that are drawn at random.

import random
import trim { Item }
import ./calls { Call, call_with }

// Which of an item's sizes a list uses, beside its full size.
pub type Cuts = no_cuts | least_sizes | ample_sizes

// Stet's own generated lists have few ordinary items, which leaves little to be context. Here each
// list has its own share of each kind of item, and the sizes are small so that ties are common.
pub fn random_call(edit rng: random.Rng, count: Size, cuts: Cuts) -> Call {
  one_in = List.filled_by(3, _ => rng.between(2, 12))
  largest = rng.between(1, 6)
  var items = List.filled_by(count, _ => Item {
    size: rng.between(0, largest),
    priority: if rng.below(one_in[0]) == 0 { rng.between(1, 3) } else { 0 },
    is_required: rng.below(2 * one_in[1]) == 0,
    companions: List.filled_by(
      if rng.below(one_in[2]) == 0 { rng.between(1, 2) } else { 0 },
      _ => rng.below(count),
    ),
  })

  if cuts is not :no_cuts { add_least_sizes(edit rng, edit items) }
  if cuts is :ample_sizes { add_ample_sizes(edit rng, edit items) }

  smallest_marker = rng.between(0, 6)
  spread = rng.between(0, 3)
  budget = rng.between(0, items.sum(item => item.size))
  call_with(items, budget, _ => smallest_marker + rng.between(0, spread))
}

// Makes the items longer, and gives most of them a least size, which is often below a marker's.
fn add_least_sizes(edit rng: random.Rng, edit items: List<Item>) {
  longest = rng.between(0, 12)
  priorities = rng.between(0, 6)
  for edit item in items {
    item.size += rng.between(0, longest)
    item.least_size = rng.between(0, 4)
    if rng.below(2) == 0 { item.priority = rng.between(0, priorities) }
  }
}

// Some of these are 0, some are below the least size, and some aren't below the item's size.
fn add_ample_sizes(edit rng: random.Rng, edit items: List<Item>) {
  largest = rng.between(1, 12)
  for edit item in items { item.ample_size = rng.between(0, largest) }
}

// Keeping an item often frees room in these. Markers grow with their counts or jump about, and many
// items are tiny or share one companion.
pub fn random_freeing_call(edit rng: random.Rng, count: Size) -> Call {
  one_in = List.filled_by(4, _ => rng.between(2, 8))
  largest = rng.between(1, 20)
  shared = rng.below(count)
  items = List.filled_by(count, _ => Item {
    size: rng.between(0, if rng.below(one_in[0]) == 0 { largest } else { 2 }),
    least_size: rng.between(0, 3),
    ample_size: rng.between(0, 6),
    priority: if rng.below(one_in[1]) == 0 { rng.between(1, 5) } else { 0 },
    is_required: rng.below(3 * one_in[2]) == 0,
    companions: match rng.below(2 * one_in[3]) {
      0 => [shared]
      1 => [rng.below(count)]
      else => []
    },
  })

  base = rng.between(0, 6)
  slope = rng.between(0, 4)
  spread = rng.between(0, 4)
  budget = rng.between(0, items.sum(item => item.size))
  call_with(items, budget, omitted => base + omitted * slope / 2 + rng.between(0, spread))
}

// Most items need one of the few before them, so the groups are large enough for the shortcuts. A
// marker is often many times an item's size.
pub fn random_chains(edit rng: random.Rng, count: Size) -> Call {
  reach = rng.between(1, 6)
  largest = rng.between(1, 8)
  is_latest_first = rng.below(2) == 0
  items = List.filled_by(count, at => Item {
    size: rng.between(1, largest),
    least_size: rng.between(0, 3),
    ample_size: rng.between(0, 6),
    priority: if rng.below(8) == 0 { 0 } else if is_latest_first { at } else { rng.below(9) },
    companions: if rng.below(80) == 0 { [] } else { [max(at - rng.between(1, reach), 0)] },
  })

  base = rng.between(0, 30)
  slope = rng.between(0, 2)
  budget = rng.between(base, base + items.sum(item => item.size))
  call_with(items, budget, omitted => base + omitted * slope / 4)
}
