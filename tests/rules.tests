// Checks the rules in NOTES.md on generated lists, against plain versions that try every selection.
// A selection here is a Bool for each item, which says whether it's kept.

import trim { Item, Piece, Shortfall, trim }
import ./helpers/calls { kept_by }

type Small = Int where 0 <= it < 10

// Small numbers, so that ties, empty items and gaps smaller than their markers are all common.
data Entry { size: Small, priority: Small, required: Small, companions: List<Small> }
type Entries = List<Entry> where it.size <= 9

// A marker's size for each count. They needn't rise with the count.
type Markers = [Small; 10]

fn items_of(entries: [Entry]) -> List<Item> {
  entries.map(entry => Item {
    size: entry.size,
    priority: entry.priority % 3,
    is_required: entry.required % 4 == 3,
    companions: entry.companions.first_items(2).map(at => at % entries.size),
  })
}

fn selection_of(items: [Item], pieces: [Piece]) -> List<Bool> {
  kept = kept_by(items, pieces)
  List.filled_by(items.size, at => kept.has(at))
}

fn size_of(kept: [Bool], items: [Item], markers: Markers) -> Int {
  var total = 0, omitted = 0
  for at, is_kept in kept {
    if is_kept { total += items[at].size } else { omitted += 1 }
    if not is_kept and (at + 1 == kept.size or kept[at + 1]) {
      total += markers[omitted]
      omitted = 0
    }
  }

  total
}

fn has_required_and_companions(kept: [Bool], items: [Item]) -> Bool {
  for at, item in items {
    if item.is_required and not kept[at] { return false }
    if kept[at] and item.companions.any(companion => not kept[companion]) { return false }
  }

  true
}

fn allowed_selections(items: [Item]) -> List<List<Bool>> {
  List
    .filled_by(1 << items.size, bits => List.filled_by(items.size, at => (bits >> at) % 2 == 1))
    .filter(kept => has_required_and_companions(kept, items))
}

// Returns the budget that a shortfall asks for. No list fits a budget of -1.
fn needed_for(items: [Item], markers: Markers) -> Int {
  _ = trim(items, -1, count => markers[count]) catch Shortfall(short) { return Int(short.needed) }
  panic("a negative budget was met")
}

test "at every budget, the result follows the rules or the shortfall is right" (
  entries: Entries,
  markers: Markers,
) {
  items = items_of(entries)
  whole = items.sum(item => item.size)
  needed = needed_for(items, markers)
  for budget in 0..=whole {
    pieces = trim(items, budget, count => markers[count]) catch Shortfall(short) {
      expect budget < needed and short == Shortfall { needed, missing: needed - budget }
      continue
    }

    kept = selection_of(items, pieces)
    expect budget >= needed
    expect size_of(kept, items, markers) <= budget
    expect has_required_and_companions(kept, items)
    expect budget < whole or not kept.has(false)
  }
}

test "at every budget, only what may be cut is, and then no room is left" (
  entries: Entries,
  least_sizes: [Small; 9],
  ample_sizes: [Small; 9],
  markers: Markers,
) {
  var items = items_of(entries)
  for at in 0..items.size {
    items[at].size *= 2
    items[at].least_size = least_sizes[at]
  }

  // The shortfall is the same with ample sizes as without.
  needed = needed_for(items, markers)
  if each(false, true) {
    for at in 0..items.size { items[at].ample_size = ample_sizes[at] }
  }

  for budget in 0..=items.sum(item => item.size) {
    pieces = trim(items, budget, count => markers[count]) catch Shortfall(short) {
      expect budget < needed and short == Shortfall { needed, missing: needed - budget }
      continue
    }

    kept = selection_of(items, pieces)
    expect budget >= needed
    expect has_required_and_companions(kept, items)

    var size = size_of(kept, items, markers)
    for piece in pieces {
      :cut(cut) = piece else continue
      expect 0 < items[cut.at].least_size <= cut.size < items[cut.at].size
      size -= items[cut.at].size - cut.size
    }

    expect if pieces.any(piece => piece is :cut(_)) { size == budget } else { size <= budget }
  }
}

test "a shortfall asks for no more than the required items, their companions and markers" (
  entries: Entries,
  markers: Markers,
) {
  items = items_of(entries)
  expect needed_for(items, markers) <= size_of(smallest_with([], items), items, markers)
}

// Returns the smallest allowed selection that has these positions.
fn smallest_with(positions: [Int], items: [Item]) -> List<Bool> {
  allowed_selections(items)
      .filter(kept => positions.all(at => kept[at]))
      .min_by(kept => kept.count(is_kept => is_kept))
    else panic("keeping all is always allowed")
}

test "the highest priority is kept whenever it fits beside the required items" (
  entries: Entries,
  marker: Small,
) {
  items = items_of(entries)
  markers: Markers = [marker; 10]
  top = items.find_min_by(item => -item.priority) else return
  if items[top].priority == 0 { return }

  size = size_of(smallest_with([top], items), items, markers)
  for budget in max(size, needed_for(items, markers))..items.sum(item => item.size) {
    expect selection_of(items, trim(items, budget, _ => marker))[top]
  }
}

test "with one marker size and no companions, no selection does better" (
  entries: Entries,
  marker: Small,
) {
  items = items_of(entries).map(item => Item { ..item, companions: [] })
  markers: Markers = [marker; 10]
  allowed = allowed_selections(items)
  needed = needed_for(items, markers)
  expect allowed.map(kept => size_of(kept, items, markers)).min() == needed

  ranked = List
    .filled_by(items.size, at => at)
    .filter(at => items[at].priority > 0)
    .sorted_by(at => (-items[at].priority, at))

  for budget in needed..items.sum(item => item.size) {
    best = allowed
      .filter(kept => size_of(kept, items, markers) <= budget)
      .map(kept => ranked.map(at => kept[at]))
      .max()

    kept = selection_of(items, trim(items, budget, _ => marker))
    expect best == ranked.map(at => kept[at])
  }
}

test "with no companions, every marker is smaller than the items that it replaces" (
  entries: Entries,
  markers: Markers,
) {
  items = items_of(entries).map(item => Item { ..item, companions: [] })
  for budget in needed_for(items, markers)..items.sum(item => item.size) {
    for piece in trim(items, budget, count => markers[count]) {
      if piece is :omitted(span) {
        expect markers[span.count()] < items[span.start..span.end].sum(item => item.size)
      }
    }
  }
}
