// Terms for what a search for companions has found.

part of companions

spec fn marks(is_found: [Bool], found: [Size]) -> Bool {
  every at in 0..is_found.size { is_found[at] == found.has(at) }
}

// Whether these are omitted items, with none of them twice.
pub spec fn are_new(group: [Size], selection: Selection) -> Bool {
  (every at in group { at < selection.sizes.size and not selection.history.has(at) })
    and every i in 0..group.size {
      every j in 0..i { group[i] != group[j] }
    }
}

pub spec fn all_within(positions: [Int], kept: [Size], group: [Size]) -> Bool {
  every at in positions { at >= 0 and (kept.has(at) or group.has(at)) }
}

// Whether the item at `group[i]` is a companion of one that comes before it in the group.
pub spec fn is_named_earlier(items: [Item], group: [Size], i: Int) -> Bool {
  require 0 <= i < group.size

  any j in 0..i {
    group[j] < items.size and items[group[j]].companions.has(group[i])
  }
}
