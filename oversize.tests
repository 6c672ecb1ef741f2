type Position = Int where 0 <= it < 6
data Entry { size: Position, least_size: Position, companions: List<Position> }

// Returns a start and all that it needs, by going over every item as often as a chain can be long.
fn needs_of(items: [Item], start: Size) -> Set<Int> {
  var needs = Set<Int>.of([start])
  for _ in items {
    for at, item in items {
      if needs.has(at) { needs.extend(item.companions) }
    }
  }

  needs
}

test "what it remembers never changes an answer" (
  entries: [Entry; 6],
  starts: List<(Position, Bool)>,
) {
  items = entries.map(entry => Item {
    size: entry.size,
    least_size: entry.least_size,
    companions: entry.companions.first_items(2).map(at => Int(at)),
  })

  for budget in 0..30 {
    var oversized = Oversized(6), kept = Set<Int>()
    var selection = Selection(items.map(item => item.size), List.filled(7, 0))
    for (start, is_whole) in starts {
      sizing: Sizing = if is_whole { :whole } else { :least }
      if not is_whole { oversized.forget_whole() }
      if kept.has(start) { continue }
      with_start = kept.union(needs_of(items, start))
      added = with_start.difference(kept).keys()
      is_over = kept.keys().sum(at => selection.allowed[at])
          + added.sum(at => sizing.size_of(items[at]))
        > budget
      expect (oversized.check(items, selection, start, sizing, budget) is :too_large(_)) == is_over
      if is_over { continue }
      for at in added {
        selection.keep(at)
        selection.allow(at, sizing.size_of(items[at]))
      }

      kept = with_start
    }
  }
}

test "an item that it's told of rules out those that need it, unless it's been kept after all" {
  items = [Item { size: 1 }, Item { size: 1, companions: [0] }, Item { size: 1, companions: [1] }]
  var oversized = Oversized(3), selection = Selection([1, 1, 1], [0, 0, 0, 0])
  oversized.add(0, :least)
  is_kept = each(false, true)
  if is_kept { selection.keep(0) }
  expect (oversized.check(items, selection, 2, :whole, 100) is :may_fit) == is_kept
}
