// Finds out whether an item and its companions are too large for the budget, even without markers.
//
// It remembers each item that it finds to be so, since keeping others can't change that. Otherwise
// a long chain of companions would be walked again for every item in it. It can also be told of
// an item that's too large with its markers, and then takes all that need it to be too large.

import ./selection { Selection }
import ./sizing { Sizing }
import ./trim { Item, companions_exist }

// `is_seen` is all false between searches.
pub type Oversized {
  pub readonly is_known: List<Bool>,
  // Those that are only known to be too large when they and their companions come whole.
  known_whole: List<Size> = [],
  is_seen: List<Bool>,
  // How many items the latest search saw.
  pub readonly last_count: Size = 0,
}
  claim @is_seen.size == @is_known.size and every at in @known_whole { at < @is_known.size }

// An item on a search's path, how many of its companions are done, and the size that had been seen
// before it. Whatever has been seen since is something that the item needs.
type Visit { at: Size, done: Size, size_before: i128 }

pub fn Oversized.new(count: Size) -> Oversized {
  claim result.is_known.size == count

  Oversized { is_known: List.filled(count, false), is_seen: List.filled(count, false) }
}

pub fn Oversized.add(edit self, at: Size, sizing: Sizing) {
  require at < @is_known.size
  claim @is_known.size == old @is_known.size

  if sizing is :whole and not @is_known[at] { @known_whole.push(at) }
  @is_known[at] = true
}

// Forgets the items that were too large whole. They may fit at their least sizes, or whole once a
// companion has come in at its own.
pub fn Oversized.forget_whole(edit self) {
  claim @is_known.size == old @is_known.size

  for at in @known_whole { @is_known[at] = false }
  @known_whole.clear()
}

// `start` is an omitted item. On later calls, what's kept must stay kept and not shrink, the budget
// mustn't leave more room, and `sizing` may only go back from `:whole` after `forget_whole`.
pub fn Oversized.has(
  edit self,
  items: [Item],
  selection: Selection,
  start: Size,
  sizing: Sizing,
  budget: Int,
) -> Bool {
  proved require items.size == @is_known.size and items.size == selection.sizes.size
  proved require companions_exist(items) and start < items.size
  claim @is_known.size == old @is_known.size

  if @is_known[start] { return true }

  room = budget - selection.item_total
  var path: List<Visit> = [Visit { at: start, done: 0, size_before: 0 }]
  var seen: List<Size> = [start], size: i128 = sizing.size_of(items[start])
  @is_seen[start] = true
  while path.pop() is some(visit) {
    invariant every step in path {
      step.at < items.size
        and step.done <= items[step.at].companions.size
        and 0 <= step.size_before <= size
    }

    invariant every at in seen { at < items.size }
    invariant 0 <= size <= seen.size * (1 << 56)

    // Each pass sees a new item, or else gets further with those on the path.
    decreases (@is_seen.count(is_seen => not is_seen), path.sum(step => work_left(step, items)))

    // Going on to twice the room settles half of a chain's walked items, and not just its first.
    next = if size <= 2 * room { items[visit.at].companions.get(visit.done) } else { none }
    companion = next else {
      if size - visit.size_before > room { @add(visit.at, sizing) }
      continue
    }

    path.push(Visit { ..visit, done: visit.done + 1 })
    if selection.has(companion) { continue }
    if @is_known[companion] {
      for earlier in path { @add(earlier.at, sizing) }
      break
    }

    if not @is_seen[companion] {
      path.push(Visit { at: companion, done: 0, size_before: size })
      @is_seen[companion] = true
      seen.push(companion)
      size += sizing.size_of(items[companion])
    }
  }

  for at in seen { @is_seen[at] = false }
  @last_count = seen.size
  @is_known[start]
}

// A visit takes one pass for each companion that isn't done, and one more to finish.
spec fn work_left(visit: Visit, items: [Item]) -> Int {
  claim result >= 1

  item = items.get(visit.at) else return 1
  max(item.companions.size - visit.done, 0) + 1
}
