// Says which items have to stay, and how much room they take.

import ../companions { is_named_earlier }
import ../plan { has_companions }
import ../selection { result_size }
import ./sizes { least_size_of }
import ../trim { Item }

// The size of the result that keeps just the required items, their companions, and theirs, at their
// least sizes. No chain of companions has to be longer than the list. `marker_sizes` is indexed by
// a gap's count.
pub spec fn required_size(items: [Item], marker_sizes: [Size]) -> Int {
  result_size(staying(items), items.map(item => least_size_of(item)), marker_sizes)
}

pub spec fn staying(items: [Item]) -> [Bool] {
  range_list(0, items.size).map(at => must_stay(items, at, items.size))
}

// Whether an item is required, or is at most `links` companions away from one that is.
spec fn must_stay(items: [Item], at: Int, links: Int) -> Bool {
  decreases links

  if not (0 <= at < items.size) { return false }
  if items[at].is_required { return true }
  links > 0 and any other in 0..items.size {
    items[other].companions.has(at) and must_stay(items, other, links - 1)
  }
}

// Following the companions of the required items, in any order, finds just those that must stay.
pub proof fn just_what_must_stay(items: [Item], kept: [Size]) {
  require kept.size <= items.size <= 1 << 56 and has_companions(items, kept)
  require every at, item in items {
    if item.is_required { kept.has(at) }
  }

  require every i in 0..kept.size {
    items[kept[i]].is_required or is_named_earlier(items, kept, i)
  }

  claim every at in 0..items.size { staying(items)[at] == kept.has(at) }

  prove every at in 0..items.size {
    if must_stay(items, at, items.size) { kept.has(at) }
  } by {
    none_is_left_out(items, kept, at, items.size)
  }

  prove every i in 0..kept.size { must_stay(items, kept[i], items.size) } by {
    none_is_extra(items, kept, i, items.size)
  }
}

proof fn none_is_left_out(items: [Item], kept: [Size], at: Int, links: Int) {
  require items.size <= 1 << 56 and has_companions(items, kept)
  require every other, item in items {
    if item.is_required { kept.has(other) }
  }

  claim if must_stay(items, at, links) { kept.has(at) }
  decreases links

  if links > 0 {
    prove every other in 0..items.size {
      if must_stay(items, other, links - 1) { kept.has(other) }
    } by {
      none_is_left_out(items, kept, other, links - 1)
    }
  }
}

proof fn none_is_extra(items: [Item], kept: [Size], i: Int, links: Int) {
  require 0 <= i < kept.size and i <= links and every at in kept { at < items.size }
  require every j in 0..kept.size {
    items[kept[j]].is_required or is_named_earlier(items, kept, j)
  }

  claim must_stay(items, kept[i], links)
  decreases i

  prove every j in 0..i { must_stay(items, kept[j], links - 1) } by {
    none_is_extra(items, kept, j, links - 1)
  }
}
