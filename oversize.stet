// Finds out whether an item and its companions are too large for the budget, even without markers.
//
// It remembers the items that are, or a long chain of companions would be walked again for every
// item in it. Whatever needs one of those is taken to be too large as well. How long that stays
// true depends on how it was learned:
// - An item that's too large at the least sizes stays so, whatever else is kept.
// - One that's too large whole may fit cut, or once a companion has come in cut. So `forget_whole`
//   is called after each turn of the context.
// - One that the refused-items shortcut adds was only too large with its markers, and keeping other
//   items can shrink those. So `Plan.is_worth_trying` first looks for itself, if an item's
//   companions are all in.

part proofs/oversize

import ./selection { Selection }
import ./sizing { Sizing }
import ./trim { Item, companions_exist }

// `is_seen` is all false between searches.
pub type Oversized {
  pub readonly is_known: List<Bool>,
  // Those that are only known to be too large when they and their companions come whole.
  known_whole: List<Size> = [],
  is_seen: List<Bool>,
}
  claim @is_seen.size == @is_known.size and every at in @known_whole { at < @is_known.size }

// `too_large` holds how many items the search saw, which is what it cost.
pub type Verdict = may_fit | too_large(Size)

// An item on a search's path, how many of its companions are done, and the size that had been seen
// before it. Whatever has been seen since is something that the item needs.
type Visit { at: Size, done: Size, size_before: i128 }

pub fn Oversized.new(count: Size) -> Oversized {
  claim result.is_known.size == count

  Oversized { is_known: List.filled(count, false), is_seen: List.filled(count, false) }
}

pub fn Oversized.add(edit self, at: Size, sizing: Sizing) {
  require at < @is_known.size
  claim @is_known.size == old @is_known.size

  if sizing is :whole and not @is_known[at] { @known_whole.push(at) }
  @is_known[at] = true
}

// Forgets the items that were too large whole. They may fit at their least sizes, or whole once a
// companion has come in at its own.
pub fn Oversized.forget_whole(edit self) {
  claim @is_known.size == old @is_known.size

  for at in @known_whole { @is_known[at] = false }
  @known_whole.clear()
}

// `start` is an omitted item. On later calls, what's kept must stay kept and not shrink, the budget
// mustn't leave more room, and `sizing` may only go back from `:whole` after `forget_whole`.
pub fn Oversized.check(
  edit self,
  items: [Item],
  selection: Selection,
  start: Size,
  sizing: Sizing,
  budget: Int,
) -> Verdict {
  proved require items.size == @is_known.size and items.size == selection.sizes.size
  proved require companions_exist(items) and start < items.size
  claim @is_known.size == old @is_known.size

  if @is_known[start] { return :too_large(0) }

  room = budget - selection.item_total
  var path: List<Visit> = [Visit { at: start, done: 0, size_before: 0 }]
  var seen: List<Size> = [start], size: i128 = sizing.size_of(items[start])
  @is_seen[start] = true
  while path.pop() is some(visit) {
    invariant every step in path {
      step.at < items.size
        and step.done <= items[step.at].companions.size
        and 0 <= step.size_before <= size
    }

    invariant every at in seen { at < items.size }
    invariant 0 <= size <= seen.size * (1 << 56)

    // Each pass sees a new item, or else gets further with those on the path.
    decreases (@is_seen.count(is_seen => not is_seen), path.sum(step => work_left(step, items)))

    // Going on to twice the room settles half of a chain's walked items, and not just its first.
    next = if size <= 2 * room { items[visit.at].companions.get(visit.done) } else { none }
    companion = next else {
      if size - visit.size_before > room { @add(visit.at, sizing) }
      continue
    }

    path.push(Visit { ..visit, done: visit.done + 1 })
    if selection.has(companion) { continue }
    if @is_known[companion] {
      for earlier in path { @add(earlier.at, sizing) }
      break
    }

    if not @is_seen[companion] {
      path.push(Visit { at: companion, done: 0, size_before: size })
      @is_seen[companion] = true
      seen.push(companion)
      size += sizing.size_of(items[companion])
    }
  }

  for at in seen { @is_seen[at] = false }
  if @is_known[start] { :too_large(seen.size) } else { :may_fit }
}
