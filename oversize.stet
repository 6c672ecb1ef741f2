// Finds out whether an item and its companions are too large for the budget, even without markers.
//
// It remembers each item that it finds to be so, since keeping others can't change that. Otherwise
// a long chain of companions would be walked again for every item in it.

import ./selection { Selection }
import ./trim { Item }

// `is_seen` is all false between searches.
pub type Oversized { is_known: List<Bool>, is_seen: List<Bool> }

// An item on a search's path, how many of its companions are done, and the size that had been seen
// before it. Whatever has been seen since is something that the item needs.
type Visit { at: Size, done: Size, size_before: i128 }

pub fn Oversized.new(count: Size) -> Oversized {
  Oversized { is_known: List.filled(count, false), is_seen: List.filled(count, false) }
}

// `start` is an omitted item. What's kept must stay kept, and the budget the same, on later calls.
pub fn Oversized.has(
  edit self,
  items: [Item],
  selection: Selection,
  start: Size,
  budget: Int,
) -> Bool {
  if @is_known[start] { return true }

  room = budget - selection.item_total
  var path: List<Visit> = [Visit { at: start, done: 0, size_before: 0 }]
  var seen: List<Size> = [start], size: i128 = items[start].size
  @is_seen[start] = true
  while path.pop() is some(visit) {
    // Going on to twice the room settles half of a chain's walked items, and not just its first.
    next = if size <= 2 * room { items[visit.at].companions.get(visit.done) } else { none }
    companion = next else {
      if size - visit.size_before > room { @is_known[visit.at] = true }
      continue
    }

    path.push(Visit { ..visit, done: visit.done + 1 })
    if @is_known[companion] {
      for earlier in path { @is_known[earlier.at] = true }
      break
    }

    if not @is_seen[companion] and not selection.has(companion) {
      path.push(Visit { at: companion, done: 0, size_before: size })
      @is_seen[companion] = true
      seen.push(companion)
      size += items[companion].size
    }
  }

  for at in seen { @is_seen[at] = false }
  @is_known[start]
}
